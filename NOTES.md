# Notes

## Open questions
SPEC.md is silent on these. Each has the answer that the service gives today.
- **What if a line with a spread of dates can't be finished within it?** What's usable is delivered
  at once. If other dates later cover more of the area, including every tile that the customer
  holds, the line moves to those dates, and the tiles left outside them are delivered again for free.
- **Can a scene be sold exclusively once someone else has had it?** No. So each run fills exclusive
  lines first, even ahead of older ordinary ones. One exclusive tile reserves its whole scene.
- **Is a tile refunded if its complaint is upheld and no replacement ever comes?** No.
- **Who sets prices?** The admin, in one tariff. A line keeps the price at which it was ordered.
- **How do value and deadline combine?** Gaps are ranked by their value per day left.
- **What may a customer work out about the others?** Ids count up across all customers, so they show
  how many orders, lines, notes and complaints there are. And what a line is sent can show that
  someone else had a scene, or had a complaint about a picture upheld. Neither says who.
- **Should a replacement come before new ground, if a spread only has room for one?** It doesn't.
  They count the same, so a customer can be billed for a new tile while one that they paid for waits.
- **Should ordinary lines wait if an exclusive line keeps failing?** They don't, so they may be sent a
  scene that it would have had.
- **How much may one customer leave open?** There's only the daily quota of lines, and no limit on
  complaints. Lines that can't be filled are free and are looked at by every run, even once they've
  expired, so a pile of them delays everyone's deliveries.

## Rules that must always hold
1. Every tile that I'm sent meets my line's limits on dates, cloud and sharpness.
2. The pictures that I hold for a line were never taken further apart than I allowed.
3. I pay for a tile once per line, and only when it's delivered. A replacement is free.
4. Nobody else is sent a scene that I bought exclusively, until my period ends.
5. I only lose a delivered tile if my complaint is upheld, and that picture is never sent again.
6. No other customer sees or changes my orders, delivery notes, bills or complaints.

## Other rules
- Nothing is delivered until an operator starts a run. It fills exclusive lines and then the rest,
  oldest first, from any registered scene, even one from before the order. A scene or an order that
  comes in during a run waits for the next, unless that run is interrupted and starts again.
- A line takes the scene that covers the most tiles that it needs, then the most of the rest, and so
  on. Ties go to less cloud, then the newer scene, and then the first registered.
- A line with a spread first takes the dates that cover the most tiles. Ties go to fewer retakes, then
  the scene that adds the most, and then the latest dates.
- A line that fails five tries in a run is listed in `failed_lines`, and waits for the next. A try
  may use a minute of CPU time and 2 GiB.
- A tile costs `tile_cents`, plus `exclusive_day_cents` for each exclusive day.
- An exclusive period starts with each delivery note, even a free one. Its buyer's other lines may
  use the scene.
- A note is dated just before it's saved, so a day's bill can still grow for a moment after midnight.
- A line whose last day has passed is `expired`. It isn't a gap, but a late scene can still fill it.
- A scene can't be changed once it's registered. Its name is unique, and its date isn't in the future.
- An order's reference is unique for its customer.
- A complaint is about pictures that the line holds, and a picture has one pending at a time. A
  decision is final, but a dismissed complaint can be made again.
- Upholding withdraws those pictures from all later deliveries. Other lines that hold them keep them.
- A canceled line still gets free replacements for the tiles that it paid for.
- A gap's value is the line's price for each missing tile, even one that's paid for. That's divided
  by the days left, counting today. Ties go to the earlier deadline, then the older line.
- A gap's deadline is the last day on which a new picture would fit the line's dates and spread. Once
  the spread has run out, it's the line's last day, and the gap lists the tiles to `retake` too.
- A scene has up to 10,000 tiles, a line 2,500, and an order 20 lines. A customer may order 1,000
  lines in 24 hours. A spread or an exclusive period is at most 3,650 days.
