# Notes

## Rules that must always hold
1. Every tile that I'm sent meets my line's limits on dates, cloud and sharpness.
2. The pictures that I hold for a line were never taken further apart than I allowed.
3. I pay for a tile once per line, and only when it's delivered. A replacement is free.
4. Nobody else is sent a scene that I bought exclusively, until my period ends.
5. I only lose a delivered tile if my complaint is upheld, and that picture is never sent again.
6. No other customer sees or changes my orders, delivery notes, credit notes, bills or complaints.
7. I'm never billed for new ground when other dates would have covered as much of my line and
   replaced more of what I paid for. Dates that would lose a tile that I hold are ruled out by 5.
8. No order takes me past 250,000 wanted tiles, even if I send several at once.
9. Once my line is closed, its charges less its credits are always exactly its price for each tile
   that I still hold.
10. Relaxing a line never makes me lose a tile or pay for one twice.
11. Once I've corrected a scene, nothing more is sent under its old date, even by a run that's under
    way.
12. Correcting a scene never changes a bill that I already have.
13. A correction never holds my line back for a picture that I couldn't be sent.
14. Once I've withdrawn a scene, nothing more is sent from it, even by a run that's under way.
15. If nothing is written while I follow `next`, I see every gap once, or am told to start again.

## Other rules

### Orders and prices
- A tile costs the tariff's `tile_cents`, plus `exclusive_day_cents` for each exclusive day. A line
  keeps the price at which it was ordered.
- A line has up to 2,500 tiles, and an order 20 lines. A customer may order 1,000 lines in 24 hours. A
  spread or an exclusive period is at most 3,650 days.
- An order's reference is unique for its customer.
- The limit on wanted tiles (8) is an order's last check, and stops nothing but orders, even for a
  customer who is already past it. A refused order uses neither its reference nor the daily quota.
- Relaxing is refused with 400, 404, `line_closed` or `not_looser`, in that order. A last day before
  the first is tighter, so it gets `not_looser`.

### Scenes
- A scene has up to 10,000 tiles, a unique name, and a date that isn't in the future. Once it's
  registered, it can only be withdrawn or have its date corrected.
- A correction is refused with 400, 404 or `outside_terms`, in that order. Pictures that a line no
  longer holds don't stand in its way.

### What a run sends
- A run fills exclusive lines and then the rest, oldest first, from any registered scene, even one from
  before the order.
- A line takes the scene that covers the most tiles that it needs, then the most of the rest, and so
  on. Ties go to less cloud, then the newer scene, and then the first registered.
- A line with a spread gets what's usable at once. It first takes the dates that cover the most tiles
  without losing one that it holds. Ties go to the dates that replace the most reopened tiles, then to
  fewer retakes, then the scene that adds the most, and then the latest dates.
- A line whose last day has passed is `expired`. It isn't a gap, but a late scene can still fill it.
- An exclusive line takes no scene that another customer has ever had, even if they were credited for it.
- An exclusive period starts with each delivery note, even a free one, and nothing ends it early. One
  tile reserves its whole scene, which its buyer's other lines may use.

### Changes during a run
- An order that's placed during a run waits for the next, and so does a scene that's registered or
  corrected, unless the run is interrupted and starts again. Lines choose among the other scenes.
- A line with a spread that's owed a replacement is planned with corrected scenes too (7). If its plan
  uses one, it's held back: it's sent nothing, and is listed in `failed_lines` at once.
- A line is planned by its terms, and the pictures that it may be sent, as they are when its turn comes.
  It's planned again if one of these happens before the plan is saved:
  - A picture in the plan is withdrawn or has its date corrected, or the line would now use the plan's
    pictures differently. That uses one of its tries.
  - It has a spread, and one of its tiles is reopened, or it's relaxed while it's owed a replacement.
    That uses a try too, so relaxing it all through its turn can delay the run, and fail the line.
  - It has a spread and is owed a replacement, and a correction gives it another suitable picture. That
    uses no try.
- A line that's closed before its plan is saved is sent nothing, and that isn't a failed try.
- A run saves nothing while any scene is being corrected or withdrawn. That wait uses no try.
- A line that fails five tries is listed in `failed_lines`, and waits for the next run. A try may use a
  minute of CPU time and 2 GiB.
- Later lines don't wait for one that fails or is held back, so an ordinary line may be sent a scene
  that an exclusive one would have had.

### Complaints, credits and bills
- A complaint is about pictures that the line holds, and a picture has one pending at a time.
  Complaints have no other limit. A decision is final, but a dismissed complaint can be made again.
- Upholding withdraws those pictures from all later deliveries. Other lines that hold them keep them.
- A canceled or expired line still gets free replacements for the tiles that it paid for. Only a closed
  line is credited instead, and it gets its credit note even if its price is 0.
- A delivery note or a credit note is dated just before it's saved, so a day's bill can still change
  for a moment after midnight.

### Gaps
- A gap's value is the line's price for each missing tile, even one that's paid for. That's divided
  by the days left, counting today. Ties go to the earlier deadline, then the older line.
- A gap's deadline is the last day on which a new picture would fit the line's dates and spread. Once
  the spread has run out, it's the line's last day, and the gap lists the tiles to `retake` too.

### What a customer can work out
- Ids count up across all customers, so they show how many orders, lines, notes and complaints there
  are. And what a line is sent can show that someone else had a scene, or had a complaint about a
  picture upheld. Neither says who.
