# Notes

## Rules that must always hold
1. Every tile that I'm sent meets my line's limits on dates, cloud and sharpness.
2. The pictures that I hold for a line were never taken further apart than I allowed.
3. I pay for a tile once per line, and only when it's delivered. A replacement is free.
4. Nobody else is sent a scene that I bought exclusively, until my period ends.
5. I only lose a delivered tile if my complaint is upheld, and that picture is never sent again.
6. No other customer sees or changes my orders, delivery notes, credit notes, bills or complaints.
7. I'm never billed for new ground when other dates would have covered as much of my line and
   replaced more of what I paid for. Dates that would lose a tile that I hold are ruled out by 5.
8. No order takes me past 250,000 wanted tiles, even if I send several at once.
9. Once my line is closed, its charges less its credits are always exactly its price for each tile
   that I still hold.
10. Relaxing a line never makes me lose a tile or pay for one twice.
11. Once I've corrected a scene, nothing more is sent under its old date, even by a run that's under
    way.
12. Correcting a scene never changes a bill that I already have.
13. A correction never holds my line back for a picture that I couldn't be sent.
14. Once I've withdrawn a scene, nothing more is sent from it, even by a run that's under way.
15. If nothing is written while I follow `next`, I see every gap once, or am told to start again.

## Other rules
- Nothing is delivered until an operator starts a run. It fills exclusive lines and then the rest,
  oldest first, from any registered scene, even one from before the order. A scene or an order that
  comes in during a run waits for the next, unless that run is interrupted and starts again.
- A line takes the scene that covers the most tiles that it needs, then the most of the rest, and so
  on. Ties go to less cloud, then the newer scene, and then the first registered.
- A line with a spread first takes the dates that cover the most tiles without losing one that it
  holds. Ties go to the dates that replace the most reopened tiles, then to fewer retakes, then the
  scene that adds the most, and then the latest dates.
- Dates are compared by the pictures that may be sent when the run plans the line. If one of its
  tiles is reopened before the plan is saved, it's planned again, which uses one of its tries.
- A run plans a line by the terms that it has when its turn comes. If it's relaxed before the plan is
  saved, the plan stands, unless the line has a spread and either waits for a replacement (7) or would
  now use those pictures differently. Then it's planned again, which uses one of its tries. So
  relaxing such a line all through its turn can delay the run, and put the line in `failed_lines`.
- A line with a spread gets what's usable at once. If it later moves to other dates, the tiles left
  outside them are retaken for free.
- A line that fails five tries in a run is listed in `failed_lines`, and waits for the next. A try
  may use a minute of CPU time and 2 GiB.
- Ordinary lines don't wait for an exclusive line that fails, so they may be sent a scene that it
  would have had.
- The admin sets one tariff. A tile costs `tile_cents`, plus `exclusive_day_cents` for each exclusive
  day. A line keeps the price at which it was ordered.
- Only a closed line is credited, at its own price, for each tile that it paid for and no longer
  holds. If that price is 0, it still gets its credit note.
- A closed line stays closed, and is never sent anything again, even by a run that's under way.
- Closing a line ends no exclusive period, and a credited tile's scene still counts as one that the
  customer has had.
- A line's terms can only be loosened. It keeps its price, its exclusive days, its place in a run and
  its tiles' states.
- Relaxing is refused with 400, 404, `line_closed` or `not_looser`, in that order. A last day before
  the first is tighter, so it gets `not_looser`.
- An exclusive line takes no scene that another customer has had. One exclusive tile reserves its
  whole scene.
- An exclusive period starts with each delivery note, even a free one. Its buyer's other lines may
  use the scene.
- A delivery note or a credit note is dated just before it's saved, so a day's bill can still change
  for a moment after midnight.
- A line whose last day has passed is `expired`. It isn't a gap, but a late scene can still fill it.
- Once a scene is registered, it can only be withdrawn or have its date changed. Its name is unique,
  and its date isn't in the future.
- A correction is refused whole if a line that holds one of the scene's pictures would be left outside
  its dates or its spread (1, 2), even a closed line. Pictures that a line no longer holds don't count.
  That's checked last, after 400 and 404.
- A scene that's corrected during a run waits for the next, like a new one, so lines whose turn is
  still to come choose among the others. If a line's plan already uses it, the line is planned again,
  which uses one of its tries.
- A run saves nothing while any scene is being corrected or withdrawn. That wait uses none of a line's
  tries.
- If a scene is withdrawn after a line's plan has chosen it, the line is planned again, which uses one
  of its tries.
- A withdrawn scene can still be corrected, by the same rules, and stays withdrawn.
- A line with a spread that's waiting for a replacement is planned with such a scene too (7). If the
  plan uses it, the line is sent nothing and is listed in `failed_lines` at once. Ordinary lines don't
  wait for it. If a correction gives it another suitable picture before its plan is saved, it's
  planned again, which uses none of its tries.
- An order's reference is unique for its customer.
- A complaint is about pictures that the line holds, and a picture has one pending at a time.
  Complaints have no other limit. A decision is final, but a dismissed complaint can be made again.
- Upholding withdraws those pictures from all later deliveries. Other lines that hold them keep them.
- A canceled or expired line still gets free replacements for the tiles that it paid for.
- A gap's value is the line's price for each missing tile, even one that's paid for. That's divided
  by the days left, counting today. Ties go to the earlier deadline, then the older line.
- A gap's deadline is the last day on which a new picture would fit the line's dates and spread. Once
  the spread has run out, it's the line's last day, and the gap lists the tiles to `retake` too.
- A scene has up to 10,000 tiles, a line 2,500, and an order 20 lines. A customer may order 1,000
  lines in 24 hours. A spread or an exclusive period is at most 3,650 days.
- The limit on wanted tiles is an order's last check, so any other refusal comes first. A refused
  order uses neither its reference nor the daily quota.
- A customer who is already past that limit keeps their lines, which are filled as usual. The limit
  stops nothing but orders.
- Ids count up across all customers, so they show how many orders, lines, notes and complaints there
  are. And what a line is sent can show that someone else had a scene, or had a complaint about a
  picture upheld. Neither says who.
