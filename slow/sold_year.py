"""The set-up that barred_exclusive.py and barred_ordinary.py share."""
from client import add_scene, day, order_lines, run, sign_up, square

AREA = square(50)
DATES = {"first_day": day(-400), "last_day": day(10)}


def sell_a_year_of_scenes(exclusive_days):
    """Each covers AREA and one more tile, which Bo is sent. Returns their ids, newest first."""
    extras = [f"{n},100" for n in range(365)]
    scenes = [add_scene(AREA + [extra], days_ago=n, cloud=5) for n, extra in enumerate(extras)]
    order_lines(sign_up("bo"), extras, exclusive_days=exclusive_days, **DATES)
    run()
    return scenes
