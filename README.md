# Imagery orders by tile

An HTTP service on Postgres. Customers order areas of grid tiles, operators register each night's
scenes, and a run fills what it can from the scenes that cover the most. It bills only new usable
ground, replaces or credits tiles after upheld complaints, and lists what needs another pass.
[NOTES.md](NOTES.md) has the rules, and what was decided where [SPEC.md](SPEC.md) is silent.

## Running it

    stet build
    export ADMIN_TOKEN=$(openssl rand -hex 16)
    kit/bin/with-database tmp/main &

That starts a development database from the installed Postgres (14 or later). To use your own, set
`DATABASE_URL` and run `tmp/main`. It listens on `HOST` and `PORT`, which default to 127.0.0.1:8080.
Any number of copies can share a database. Each opens up to `SQL_POOL` connections (16) for placing
orders, and as many for everything else. Once it says that it's listening:

    api() { curl -s "127.0.0.1:8080$3" -X "$2" -H "Authorization: Bearer $1" ${4:+--json "$4"}; echo; }
    api $ADMIN_TOKEN PUT /tariff '{"tile_cents": 100, "exclusive_day_cents": 10}'
    api $ADMIN_TOKEN POST /accounts '{"name": "ann", "role": "customer"}'
    ANN=$(api $ADMIN_TOKEN POST /accounts/2/token | cut -d'"' -f4)

    api $ANN POST /orders '{"reference": "farm", "lines": [{"tiles": ["4,7", "5,7"], "terms": {
      "first_day": "2027-01-01", "last_day": "2030-12-31", "max_cloud": 20, "min_sharpness": 50}}]}'
    api $ADMIN_TOKEN POST /scenes '{"name": "S1", "taken_on": "2027-01-06", "pictures": [
      {"tile": "4,7", "cloud": 5, "sharpness": 80}, {"tile": "5,7", "cloud": 90, "sharpness": 80}]}'
    api $ADMIN_TOKEN POST /runs; sleep 2

    api $ANN GET /notes/1         # 4,7 was delivered, for 100 cents
    api $ADMIN_TOKEN GET /gaps    # 5,7 needs another pass

### When a line falls short

Its customer can ease its terms, and the next run fills it by those, at the same price:

    api $ANN POST /lines/1/relax '{"max_cloud": 90}'
    api $ADMIN_TOKEN POST /runs; sleep 2
    api $ANN GET /lines/1         # complete, and ordered_terms still has max_cloud 20

Or they can close it for good, and be credited for each tile that they paid for and no longer hold:

    api $ANN POST /complaints '{"line_id": 1, "scene_id": 1, "tiles": ["4,7"], "reason": "Haze"}'
    api $ADMIN_TOKEN POST /complaints/1/uphold
    api $ANN POST /lines/1/close
    api $ANN GET /credits         # 100 cents back for 4,7

Relaxing takes any of `first_day`, `last_day`, `max_cloud`, `min_sharpness` and `max_spread_days`.
One that's left out or null stays. If any is tighter, as a spread is on a line with none, the whole
request gets 409 `not_looser`. A closed line gets 409 `line_closed`.

Closing makes wanted tiles `canceled` and reopened ones `credited`. The customer can still complain
about the tiles that they hold, and is credited at once if that's upheld.

A build from before credit notes can't read a credited tile, so stop any such copies before you
upgrade. They won't start on the database afterward.

### When a scene has the wrong date

An operator can correct it, as often as they need to:

    api $ADMIN_TOKEN POST /scenes/1/correct '{"taken_on": "2027-01-05"}'

Its pictures, the tiles that hold them and the gaps follow at once, and the next run chooses by the
new date. Delivery notes and bills stay as they were. A future date gets 400 `future_scene`.

If a line holds one of its pictures, and the new date is outside that line's dates or its spread, the
correction gets 409 `outside_terms` and nothing changes. The message names the oldest such line. That
goes for a closed line too. The operator can then take the scene off sale:

    api $ADMIN_TOKEN POST /scenes/1/withdraw

That withdraws all of its pictures for good, and repeating it changes nothing. Lines that hold them
keep them, and can still complain. Delivery notes, bills and exclusive periods stay as they are.

A run that's under way sends nothing more from a scene that's corrected or withdrawn. If a line with
a spread is owed a replacement, and would have been sent a corrected scene, it's sent nothing and is
listed in `failed_lines`. Start another run to fill it.

A correction takes about a second for each 40,000 delivered tiles that hold the scene. It can get 503
if others keep writing meanwhile, above all if it takes over 2 s, and is safe to send again. A run gives
way to corrections, so a constant stream of them can hold it up for minutes while others write.

## The API

A tile is `"x,y"`. Cloud is a percentage, and sharpness is a score from 0 to 100, where higher is
sharper. A line's terms may also have `max_spread_days`, the most days between its oldest and newest
pictures, and `exclusive_days`. Limits are inclusive, and days are in UTC.

| Route | Who | What |
|-|-|-|
| `POST /accounts` | Admin | Adds a `customer`, an `operator` or an `admin` |
| `POST /accounts/:id/token` | Admin | Issues a token, and ends the last one that it issued. It never ends `ADMIN_TOKEN` |
| `PUT /tariff` | Admin | Sets the prices |
| `POST /scenes` | Operator | Registers a scene |
| `POST /scenes/:id/correct` | Operator | Takes `taken_on`, and changes the scene's date |
| `POST /scenes/:id/withdraw` | Operator | Takes all of the scene's pictures off sale |
| `GET /scenes`, `/scenes/:id/pictures` | Operator | What's registered |
| `POST /runs` | Operator | Starts filling open lines, in the background |
| `GET /runs/:id` | Operator | Has `finished_at` once it's done, and any `failed_lines` |
| `GET /gaps` | Operator | The lines that need another pass, with the most pressing first |
| `POST /complaints/:id/uphold`, `…/dismiss` | Operator | Decides a complaint |
| `GET /tariff` | Customer | The prices |
| `POST /orders` | Customer | Places an order |
| `GET /orders`, `/orders/:id`, `/lines/:id`, `/lines/:id/tiles` | Customer | Progress |
| `POST /lines/:id/cancel` | Customer | Gives up the tiles that were never delivered |
| `POST /lines/:id/relax` | Customer | Eases a line's terms |
| `POST /lines/:id/close` | Customer | Ends a line, and credits the tiles that it has lost |
| `GET /notes?line_id=&run_id=`, `/notes/:id` | Customer | Delivery notes |
| `GET /credits?line_id=` | Customer | Credit notes, oldest first |
| `GET /bills?first_day=&last_day=` | Customer | A period's delivery notes (`notes`, `cents`), its credit notes (`credit_cents`) and the difference (`due_cents`), which may be negative |
| `POST /complaints` | Customer | Takes `line_id`, `scene_id`, `tiles` and `reason` |
| `GET /complaints?status=` | Customer | Those that are `pending`, `upheld` or `dismissed` |

Each role can use the routes of those below it. A customer reads their own rows, and the others read
everyone's. If a list has a `next`, pass it as `?after=` for the next page. To retry a write safely,
send an `idempotency-key` header.

The gaps are ranked anew each day, so their `next` only lasts until midnight UTC. After that it gets
409 `stale_page`, and you start again from the first page. A write between two pages can move a gap
too, so that it's listed twice or not at all.

A customer may have at most 250,000 tiles in state `wanted`, over all of their lines, including
expired ones. A tile on two lines counts twice. An order that would pass that is refused whole, with
409 `too_many_wanted_tiles`. Tiles in any other state don't count, so a delivery,
a cancel or a close makes room at once.

A customer's orders take turns, and don't wait for anyone else's. A build from before scenes could be
withdrawn doesn't take those turns, so stop any such copies when you upgrade. Otherwise two orders
that reach different builds at once could pass that limit, or the daily quota.

## What's proved, checked and tested

The numbers are those of the rules in NOTES.md.

### Proved

Of the function that decides what one run sends to one line (`plan`, in src/planner.stet):
- Each picture that it sends is of the right tile, and within the line's dates, cloud and sharpness (1).
- Whenever it sends anything, all the pictures that the line then holds are within its spread (2).
- It charges the line's price for a tile that has never been delivered, and nothing for any other.
  A delivery is a `first` for a new tile, a `replacement` for a reopened one, and otherwise a `retake` (3).
- It sends nothing from a scene that's in another customer's exclusive period, and sends an exclusive
  line nothing from a scene that another customer has had (4).
- It never sends a picture that it's told is withdrawn (5, 14).
- On a line with no spread, it leaves no tile missing for which there's a picture that it may send,
  and sends no retakes.
- On a line with a spread, it takes the best of the dates that lose no tile: those that fill the most
  tiles, then those with the most replacements (7), and then those with the fewest retakes. So none
  that fill as many tiles would cost less.
- A line that's within its spread only gets retakes if it gains a tile too.

Of the function that works out a relaxed line's terms (`Terms.relaxed`, in src/terms.stet):
- It refuses just when one of the values is tighter than the line's.
- The new terms allow every picture and every spread that the old ones did, and have the same
  exclusive days (10). That they take the values that were asked for is only tested.

Three more things are proved:
- An exclusive line's period comes to exactly its days, for any delivery before the year 10,000, and an
  ordinary line has none (src/terms.stet).
- The search for a line's pictures is only made in a line's own turn, and never in a transaction that
  writes (src/main.stet).
- An order takes a lock before it counts the daily quota or the wanted tiles (src/orders.stet). That
  it's the customer's lock, and that the counts are right, is only tested.

**Where the proofs stop.**
- They're about the plan, and not about what a run sends. Finding the pictures and their earlier sales,
  and saving the plan, aren't proved. Nor is what any route does, including correcting or withdrawing
  a scene.
- "No tile missing" and "the best dates" go by the pictures that `plan` is given. A run sends nothing
  from scenes that were registered or corrected after it began.
- A run may send a line nothing, even though it could be filled. If the line keeps failing, takes too
  long or is held back for a corrected scene, it's listed in `failed_lines`.
- They don't say which scene is chosen among those that may be sent, how other ties between dates are
  broken, or which line gets a scene first.

### Checked by the database

It checks these at each commit, whatever code made the change (src/database.stet). They aren't proved.
- Each new delivery describes its picture as it is then (11), and meets its line's limits (1).
- A line holds the pictures that it was last sent. They have their scenes' dates, even after a
  correction, and those keep the line's dates (1) and its spread (2).
- A tile's first delivery costs the line's price, and later ones are free. A note adds up, and a
  canceled tile is never delivered (3).
- A note's exclusive period is its line's, and no sale clashes with an exclusive one. A note's time is
  within a minute of the database's (4).
- A line loses a picture only to a later delivery or to its own upheld complaint about it. Upholding
  withdraws the picture (5).
- A withdrawn picture stays withdrawn, and is never delivered (5, 14).
- A closed line has no wanted or reopened tile, and its charges less its credits are its price for
  each tile that it holds (9). It stays closed, and gets no more delivery notes.
- Only a closed line is credited, at its price and at the database's time. Its credit notes list each
  credited tile once, and no other.
- A relaxed line's `ordered_terms` don't change, and the checks for 3 and 5 hold whatever its terms
  become (10).
- Delivery notes, deliveries, credit notes and decided complaints don't change, and aren't deleted.
  Bills are made from just those notes, so a correction can't change one (12).

It takes on trust a line's price and terms, and that it was an operator who upheld a complaint. It
doesn't check that a retake was needed.

### Only tested

- **Whole histories** (src/history.tests) of orders, scenes, runs, complaints, decisions, cancels,
  relaxed and closed lines, corrections, withdrawals, new prices and passing days go through the
  server. A slow model judges each run, and gives the terms, tiles, credit notes, bills and gaps that
  the server has to show. This is what covers loading, saving, prices and which corrections are refused.
- **The choice of scenes** and of dates, each against a slow model (src/planner.tests).
- **That a line's turn loads just the pictures that it may be sent** (src/filling.tests), so a line
  that's barred from every scene costs a run almost nothing.
- **That a plan is made again** if a complaint on a line with a spread is upheld before it's saved,
  so that the replacement still comes first (7, src/complaints.tests). So it is if such a line is
  relaxed while it waits for a replacement (src/relaxing.tests).
- **That a scene which is corrected during a run waits for the next** (src/filling.tests), and that a
  line with a spread that's owed a replacement waits with it, and is listed, just when it would be sent
  that scene (7 and 13, src/waiting.tests).
- **That withdrawing a scene covers all of its pictures,** and that a run which had chosen it sends
  another (14, src/withdrawing.tests).
- **Paging the gaps (15),** with pauses that pass midnight (src/gaps.tests).
- **The limit on wanted tiles (8),** at its real size and with orders sent at once (src/orders.tests
  and test/wanted_limit.py). Each order counts them in its own transaction. The database has no rule
  for it, or for the daily quota.
- **That someone else's write never has an order run again** (src/orders.tests). Placing an order is
  the one route that writes at read committed, and not serializable.
- **Privacy (6).** Each route is tried as the wrong customer (src/main.tests), and one customer's
  replies are compared with and without another's dealings (src/access.tests). Those tests leave out
  what NOTES.md says that a customer can still work out.
- That each of the database's checks refuses a bad write; races between runs, orders, scenes, cancels,
  decisions, corrections, relaxing and closing; that a run survives crashes, outages, lost replies and
  lines that fail; and that a line is closed and credited together, whatever fails.
- test/largest.py sends the largest allowed requests to the built server. test/closing.py closes the
  largest line during a run, and test/correcting.py corrects and withdraws the largest scene during one.
- The scripts in slow/ try years of scenes, other writers during a run, backlogs of lines that
  can't be filled or are barred from every scene, and the largest orders beside small ones. They aren't
  in the gate, so run them after a change to how lines are filled or orders are placed. Each needs an
  empty database in `DATABASE_URL`:

      PROGRAM=tmp/main PORT=8080 URL=http://127.0.0.1:8080 slow/busy.py

  That one corrects a scene nonstop, so it can fail in either of the ways that "When a scene has the
  wrong date" ends with.
