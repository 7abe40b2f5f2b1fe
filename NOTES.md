# Notes

## Open questions
SPEC.md is silent on these. Each has the answer that the service gives today.
- **What if a line with a spread of dates can't be finished within it?** What's usable is delivered
  at once. If other dates later cover more of the area, including every tile that the customer
  holds, the line moves to those dates, and the tiles left outside them are delivered again for free.
- **Can a scene be sold exclusively once someone else has had it?** No. So each run fills exclusive
  lines first, even ahead of older ordinary ones. One exclusive tile reserves its whole scene.
- **Is a tile refunded if its complaint is upheld and no replacement ever comes?** No.
- **Who sets prices?** The admin, in one tariff. A line keeps the price at which it was ordered.
- **How do value and deadline combine?** Gaps are ranked by their value per day left.

## Rules that must always hold
1. Every tile that I'm sent meets my line's limits on dates, cloud and sharpness.
2. The pictures that I hold for a line were never taken further apart than I allowed.
3. I pay for a tile once per line, and only when it's delivered. A replacement is free.
4. Nobody else is sent a scene that I bought exclusively, until my period ends.
5. I only lose a delivered tile if my complaint is upheld, and that picture is never sent again.
6. No other customer sees or changes my orders, delivery notes, bills or complaints.
