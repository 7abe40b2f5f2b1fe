# Reviews

## 2027-01-08, at 491f73f

One bug. I found no wrong delivery, bill or credit, no lost data, and nothing that shows one customer
another's rows. Times are from the built server on four cores, with the development Postgres.

### Bug: a large order is refused while another customer places small ones

**Input.** Start with an empty database, and set a tariff. Bo orders the one tile `900,900` once a
second, with a new reference each time. Meanwhile new customers, one after another, each send one
order of 20 lines, each line having the 2,500 tiles from `0,0` to `49,49`. All lines run from 20 days
ago to 10 days ahead, with `max_cloud` 20 and `min_sharpness` 50. There's no scene and no run.

**Right answer.** 201 each time. The order is within every limit in NOTES.md, and shares no customer
or tile with Bo's. With Bo idle it got 201 every time, in under 3 s. README.md warns of a 503 only for
corrections.

**What it did.** Over two databases, 10 of 16 such orders got 503 `it can't be done now`, after 9 to
13 s. With Bo ordering five times a second, 11 of 16 did. Most of the rest took about 10 s. The first
few on a new database tend to get through, so send eight or more. Nothing is lost, and a later try
may work. Orders of 10 such lines all got 201, in about 7 s.

### For the owner to decide

README.md or NOTES.md allows each of these. I saw each happen, and each could hurt a user.

1. **Correcting a useless scene during a run can cost an exclusive customer their replacement.** Ann's
   line is tile A, with `exclusive_days` 30 and `max_spread_days` 2. She has paid, and A is reopened.
   S2 has clear pictures of A and B, S3 has A at cloud 100, and Bo has an ordinary line for B. Left
   alone, a run replaces A from S2, and Bo waits. But if S3 is moved by a day after the run starts and
   before Ann's turn, she's skipped and Bo is sent S2. She can then never have S2, so the next run sends
   her nothing either. `failed_lines` is empty, so nobody is told. Should a picture that she could never
   be sent hold her back, and should ordinary lines go ahead of her?
2. **One customer can hold up everyone's run.** Ann has three lines with a spread, each with 400
   reopened tiles that a new scene could replace. She keeps relaxing each `last_day` by one more day,
   about 45 requests a second in all. The run takes 79 s in place of 0.4 s, and Bo's later line waits
   for it. That's 26 s for each such line. Should relaxing be limited, or such a line go last?
3. **A scene whose correction is refused goes on being sold under the wrong date.** Ann's closed line
   starts 20 days ago, and holds a tile of S1, dated 15 days ago. Correcting S1 to 45 days ago gets 409
   `outside_terms`. Bo then orders another of its tiles with the same dates, and is billed 100 cents for
   a picture that the operator knows is too old. The operator has no route that withdraws a scene. This
   belongs with the open question in NOTES.md.
4. **Two scenes of one misdated pass can't be corrected.** A line with `max_spread_days` 0 holds tiles
   from S1 and S2, both dated 14 days ago and really taken 15 days ago. The true dates suit the line,
   but each correction gets 409 `outside_terms` because of the other scene. Should several be
   corrected together?
5. **An exclusive period can end up free.** Ann buys one tile with `exclusive_days` 3,650, has a
   complaint upheld, and closes the line. Her `due_cents` is 0, and Bo is still refused the scene's other
   tiles. The ticket on closing asked for this. Should it hold even for ten years?
6. **A large correction can fail under light traffic.** With 250,000 tiles holding the scene, it took
   11 to 14 s alone, about twice what README.md says. While another customer ordered one unrelated tile
   a second, both tries got 503, after over 30 s. With 150,000 tiles, all five got through.

### What else I tried

- Two copies on one database, with six callers at once ordering, registering, correcting, complaining,
  deciding, relaxing, canceling, closing and starting runs. Then the same while the copies were killed
  or stopped and restarted six times. On all 976 lines, a separate script found the limits, spreads,
  exclusive sales, charges and credits right, and no tile left that a last run could have filled.
- The years 0, 1, 9999 and 10,000, and malformed dates, in scenes, corrections, orders, relaxing and
  bills. NUL, emoji and quotes in names, one tile spelled two ways, huge ids and bad page cursors.
- A line, its order and its note as a stranger, another customer and an operator. Idempotency keys
  that were repeated, reused for another scene, and shared by two customers.
- 382 gaps with many ties, and prices from 0 to the highest, in pages of 1 and of 50.
- A run over 3,000 lines, one line from 2,500 scenes, runs under constant small and large orders, and
  complaints and a close during a long correction. None put a line in `failed_lines`.

I didn't try the passing of midnight or the end of an exclusive period, or a database outage.

## 2027-01-08, a second review, at 2d59adf

Two more bugs. I looked where the review above didn't, and didn't try its findings again. I found no
wrong delivery, bill or credit, and no lost data. Times are from the built server on four cores, with
the development Postgres. Midnight and the end of an exclusive period were tried in tests that I didn't
commit, which run the same server and a database on a simulated clock.

### Bug 1: one customer's blocked lines add four minutes to every run, at no cost to them

**Input.** Register 365 scenes, one for each of the last 365 days. Scene `n` has the 2,500 tiles from
`0,0` to `49,49` and the tile `n,100`, all at cloud 5 and sharpness 80. Bo orders those 365 extra tiles,
and a run sends them, so none of the scenes can be sold exclusively. Ann then places five orders of 20
lines, each line having the 2,500 tiles and `exclusive_days` 1. Cy orders the one tile `0,0`. Start a
run. All lines run from 400 days ago to 10 days ahead, with `max_cloud` 20 and `min_sharpness` 50.

**Right answer.** Cy gets the tile, Ann gets nothing, and the run ends in seconds. Ann is within every
limit, and there isn't one scene that she may be sent.

**What it did.** It sent the right tile, but took 254 s. A later run, with no new scene and just another
one-tile order, took 220 s. With 20 of Ann's lines it took 45 s. Before she ordered, and after she
canceled, it took 0.2 s or less. Exclusive lines go first, so every ordinary line waits that long each
night. Ann is billed nothing, and only she can cancel her lines.

NOTES.md once asked about a smaller cost of this kind, about 100 s (c8b9883). That question was removed
in 241b0da, and neither NOTES.md nor README.md gives the cost now.

### Bug 2: the list of gaps silently loses lines if it's read across midnight

**Input.** On 2027-03-01, Ann orders 60 one-tile lines that end on 2027-03-31, at 100 cents a tile.
There's no scene and no run. At 23:59:55 UTC, `GET /gaps` gives 50 lines and a `next`. Ten seconds
later, send `GET /gaps?after=` with that `next`.

**Right answer.** The other 10 lines, or a refusal that tells the operator to start again. Nothing was
written meanwhile, and the same 60 lines are gaps on both days, in the same order. SPEC.md asks for a
list of what needs another pass, its operators work at night, and README.md says to follow `next`.

**What it did.** 200 with `{"items":[]}`, so the list looks complete while 10 lines are left off it. The
same request gave those 10 just before midnight, and starting again after midnight finds them. It also
happened with 60 lines of different values.

### For the owner to decide

README.md or NOTES.md allows each of these. I saw each happen, and each could hurt a user.

1. **One early tile can keep a line from all the rest.** A line has 2,500 tiles and `max_spread_days` 2,
   and is sent one tile from 10 days ago. Yesterday's scene is clear on the other 2,499, and cloudy on
   that one. A run sends nothing, and the customer can't give the one tile back. Should they be able to?
2. **One exclusive tile takes a scene from an older, larger order.** Bo orders 2,500 tiles, worth 250,000
   cents. Ann then orders one of them with `exclusive_days` 30. The next scene is clear on them all. She
   pays 400 cents, and Bo is barred from it for 30 days. Should the price go by what's reserved?
3. **An operator can uphold their own complaint.** One ordered four tiles, was sent them, complained,
   upheld that and closed the line, which left `due_cents` 0. The pictures were then withdrawn from
   everyone. A complaint doesn't show who decided it. Should someone else have to?
4. **A disputed picture goes on being sold, and its other buyers aren't told that it's withdrawn.** While
   Ann's complaint was pending, Cy was billed 100 cents for the same picture. Once it was upheld, Ann got
   a replacement. Cy's tile still showed the withdrawn picture as `delivered`, with no sign of a fault.

### What else I tried

- Database outages during a run of 200 lines: connections dropped for 3 to 30 s, silent for 8 and 45 s,
  and lost replies to commits. Each run finished within 17 s of the outage's end, with the right bills,
  no failed line and no exclusive scene sent to anyone else. `/healthz` stayed 200 during the outages.
- Orders, complaints, decisions and closes whose commits lost their replies, retried with their keys.
  The bill and the credits came out right.
- A run across midnight, whose two days' bills added up, and runs just before and after the end of an
  exclusive period.
- Upgrading from the build at ea6b338, killed partway through a run. The new build finished the run,
  repeated a stored reply, and corrected, closed and credited the old rows rightly.
- Replaced tokens, the admin's routes as other roles, misspelled, repeated and mistyped terms, the largest
  bodies when indented, and full pages of the largest complaints, credit notes and gaps.
- 16 of the largest scenes at once, and 30 orders, corrections, complaints or decisions at once. None was
  refused. 2,500 one-tile complaints on a closed line were each credited once.
- Fifty nights of mixed orders, where the runs that I timed took up to 14 s, and a small database's first
  large order.
- Selling one scene 14,000 times. A run of 2,000 one-tile lines slowed from 31 s to 104 s as those sales
  piled up, while another trial shared the machine.
