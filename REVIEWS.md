# Reviews

## 2027-01-08, at 491f73f

One bug. I found no wrong delivery, bill or credit, no lost data, and nothing that shows one customer
another's rows. Times are from the built server on four cores, with the development Postgres.

### Bug: a large order is refused while another customer places small ones

**Input.** Start with an empty database, and set a tariff. Bo orders the one tile `900,900` once a
second, with a new reference each time. Meanwhile new customers, one after another, each send one
order of 20 lines, each line having the 2,500 tiles from `0,0` to `49,49`. All lines run from 20 days
ago to 10 days ahead, with `max_cloud` 20 and `min_sharpness` 50. There's no scene and no run.

**Right answer.** 201 each time. The order is within every limit in NOTES.md, and shares no customer
or tile with Bo's. With Bo idle it got 201 every time, in under 3 s. README.md warns of a 503 only for
corrections.

**What it did.** Over two databases, 10 of 16 such orders got 503 `it can't be done now`, after 9 to
13 s. With Bo ordering five times a second, 11 of 16 did. Most of the rest took about 10 s. The first
few on a new database tend to get through, so send eight or more. Nothing is lost, and a later try
may work. Orders of 10 such lines all got 201, in about 7 s.

### For the owner to decide

README.md or NOTES.md allows each of these. I saw each happen, and each could hurt a user.

1. **Correcting a useless scene during a run can cost an exclusive customer their replacement.** Ann's
   line is tile A, with `exclusive_days` 30 and `max_spread_days` 2. She has paid, and A is reopened.
   S2 has clear pictures of A and B, S3 has A at cloud 100, and Bo has an ordinary line for B. Left
   alone, a run replaces A from S2, and Bo waits. But if S3 is moved by a day after the run starts and
   before Ann's turn, she's skipped and Bo is sent S2. She can then never have S2, so the next run sends
   her nothing either. `failed_lines` is empty, so nobody is told. Should a picture that she could never
   be sent hold her back, and should ordinary lines go ahead of her?
2. **One customer can hold up everyone's run.** Ann has three lines with a spread, each with 400
   reopened tiles that a new scene could replace. She keeps relaxing each `last_day` by one more day,
   about 45 requests a second in all. The run takes 79 s in place of 0.4 s, and Bo's later line waits
   for it. That's 26 s for each such line. Should relaxing be limited, or such a line go last?
3. **A scene whose correction is refused goes on being sold under the wrong date.** Ann's closed line
   starts 20 days ago, and holds a tile of S1, dated 15 days ago. Correcting S1 to 45 days ago gets 409
   `outside_terms`. Bo then orders another of its tiles with the same dates, and is billed 100 cents for
   a picture that the operator knows is too old. The operator has no route that withdraws a scene. This
   belongs with the open question in NOTES.md.
4. **Two scenes of one misdated pass can't be corrected.** A line with `max_spread_days` 0 holds tiles
   from S1 and S2, both dated 14 days ago and really taken 15 days ago. The true dates suit the line,
   but each correction gets 409 `outside_terms` because of the other scene. Should several be
   corrected together?
5. **An exclusive period can end up free.** Ann buys one tile with `exclusive_days` 3,650, has a
   complaint upheld, and closes the line. Her `due_cents` is 0, and Bo is still refused the scene's other
   tiles. The ticket on closing asked for this. Should it hold even for ten years?
6. **A large correction can fail under light traffic.** With 250,000 tiles holding the scene, it took
   11 to 14 s alone, about twice what README.md says. While another customer ordered one unrelated tile
   a second, both tries got 503, after over 30 s. With 150,000 tiles, all five got through.

### What else I tried

- Two copies on one database, with six callers at once ordering, registering, correcting, complaining,
  deciding, relaxing, canceling, closing and starting runs. Then the same while the copies were killed
  or stopped and restarted six times. On all 976 lines, a separate script found the limits, spreads,
  exclusive sales, charges and credits right, and no tile left that a last run could have filled.
- The years 0, 1, 9999 and 10,000, and malformed dates, in scenes, corrections, orders, relaxing and
  bills. NUL, emoji and quotes in names, one tile spelled two ways, huge ids and bad page cursors.
- A line, its order and its note as a stranger, another customer and an operator. Idempotency keys
  that were repeated, reused for another scene, and shared by two customers.
- 382 gaps with many ties, and prices from 0 to the highest, in pages of 1 and of 50.
- A run over 3,000 lines, one line from 2,500 scenes, runs under constant small and large orders, and
  complaints and a close during a long correction. None put a line in `failed_lines`.

I didn't try the passing of midnight or the end of an exclusive period, or a database outage.
