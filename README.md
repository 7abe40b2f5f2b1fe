# Imagery orders by tile

This is an HTTP service for a company that sells satellite pictures. Customers order the areas that
they want, and operators register what the satellite photographed each night, clouds and all. The
service chooses the usable pictures for each order, bills only for new ground, and lists what needs
another pass. It keeps its data in Postgres.

[SPEC.md](SPEC.md) is the owner's brief. [NOTES.md](NOTES.md) has the 15 rules that must always hold,
and the finer rules that this page leaves out.

## How it works

- A **tile** is one square of a grid on the ground. It's written as `"x,y"`.
- A **scene** is what the satellite photographed in one pass, on one day. It has a **picture** of each
  tile that it covers. A picture's cloud is a percentage, and its sharpness is a score from 0 to 100,
  where higher is sharper.
- A **line** is one area in a customer's order. It lists its tiles, and has **terms**: the first and last
  day on which its pictures may have been taken, the most cloud and the least sharpness. Those limits
  are inclusive, and days are in UTC.
- A line's terms may have a **spread** (`max_spread_days`), which is the most days between its oldest
  and newest pictures.
- They may also have an **exclusive period** (`exclusive_days`). Once the line is sent a scene, no other
  customer is sent it for that many days.
- A **run** goes through the lines that are missing tiles, and sends each what it can. Nothing is
  delivered until an operator starts one. A line that's sent anything gets a **delivery note**, which
  lists the pictures and what they cost. The admin sets the prices, in one **tariff**.
- A **retake** is a free picture of a tile that the line already holds. A line with a spread gets one
  when it moves to dates that cover more, and the old picture would be too far from the rest.
- A customer can complain about a picture. If an operator upholds that, the tile is **reopened**, and is
  owed a free **replacement**.
- A **gap** is a line that's missing tiles, and that another pass could still help.

## Running it

You need Stet, curl, and Postgres 14 or later. These commands build the server, and start it on a
development database, which is kept between starts:

    stet build
    export ADMIN_TOKEN=$(openssl rand -hex 16)
    kit/bin/with-database tmp/main &
    until curl -s 127.0.0.1:8080/healthz; do sleep 1; done

To use your own database, set `DATABASE_URL` and run `tmp/main`. The server listens on `HOST` and `PORT`,
which default to 127.0.0.1:8080. Any number of copies can share a database. Each opens up to `SQL_POOL`
connections (16) for placing orders, and as many for everything else.

### Filling an order

The examples follow on from each other, in the same shell. Their ids are those of an empty database.
First the admin sets the prices, and adds a customer:

    api() { curl -s "127.0.0.1:8080$3" -X "$2" -H "Authorization: Bearer $1" ${4:+--json "$4"}; echo; }
    api $ADMIN_TOKEN PUT /tariff '{"tile_cents": 100, "exclusive_day_cents": 10}'
    api $ADMIN_TOKEN POST /accounts '{"name": "ann", "role": "customer"}'
    ANN=$(api $ADMIN_TOKEN POST /accounts/2/token | cut -d'"' -f4)

Ann orders two tiles. The admin, acting as an operator, registers a scene in which one of them is under
cloud, and starts a run:

    api $ANN POST /orders '{"reference": "farm", "lines": [{"tiles": ["4,7", "5,7"], "terms": {
      "first_day": "2027-01-01", "last_day": "2030-12-31", "max_cloud": 20, "min_sharpness": 50}}]}'
    api $ADMIN_TOKEN POST /scenes '{"name": "S1", "taken_on": "2027-01-06", "pictures": [
      {"tile": "4,7", "cloud": 5, "sharpness": 80}, {"tile": "5,7", "cloud": 90, "sharpness": 80}]}'
    api $ADMIN_TOKEN POST /runs
    until api $ADMIN_TOKEN GET /runs/1 | grep finished_at; do sleep 1; done

    api $ANN GET /notes/1         # 4,7 was delivered, for 100 cents
    api $ADMIN_TOKEN GET /gaps    # 5,7 needs another pass

### When a line falls short

Its customer can relax its terms, and the next run fills it by the new ones, at the same price:

    api $ANN POST /lines/1/relax '{"max_cloud": 90}'
    api $ADMIN_TOKEN POST /runs
    until api $ADMIN_TOKEN GET /runs/2 | grep finished_at; do sleep 1; done
    api $ANN GET /lines/1         # complete, and ordered_terms still has max_cloud 20

Relaxing takes any of `first_day`, `last_day`, `max_cloud`, `min_sharpness` and `max_spread_days`, and
changes nothing else. A term that's left out or null stays as it is. If any is tighter, as a spread is
on a line with none, the whole request gets 409 `not_looser`. A closed line gets 409 `line_closed`.

Or the customer can close the line for good. They get a credit note, at the line's price, for each tile
that they paid for and no longer hold:

    api $ANN POST /complaints '{"line_id": 1, "scene_id": 1, "tiles": ["4,7"], "reason": "Haze"}'
    api $ADMIN_TOKEN POST /complaints/1/uphold
    api $ANN POST /lines/1/close
    api $ANN GET /credits         # 100 cents back for 4,7

Closing makes `wanted` tiles `canceled` and `reopened` ones `credited`. The line is never sent anything
again, even by a run that's under way. The customer can still complain about the tiles that they hold,
and is credited at once if that's upheld.

### When a scene has the wrong date

An operator can correct it, as often as they need to:

    api $ADMIN_TOKEN POST /scenes/1/correct '{"taken_on": "2027-01-05"}'

Its pictures, the tiles that hold them and the gaps follow at once, and the next run chooses by the
new date. Delivery notes and bills stay as they were. A future date gets 400 `future_scene`.

If a line holds one of its pictures, and the new date is outside that line's dates or its spread, the
correction gets 409 `outside_terms` and nothing changes. The message names the oldest such line, even
if it's closed. The operator can then take the scene off sale:

    api $ADMIN_TOKEN POST /scenes/1/withdraw

That withdraws all of its pictures for good, and repeating it changes nothing. Lines that hold them
keep them, and can still complain. Delivery notes, bills and exclusive periods stay as they are.

A run that's under way sends nothing more from a scene that's corrected or withdrawn. A line that has to
wait for a corrected scene is listed in the run's `failed_lines`. Start another run to fill it.

When you've finished with the examples, `kill $!` stops the server and its database.

## The API

| Route | Who | What |
|-|-|-|
| `POST /accounts` | Admin | Adds a `customer`, an `operator` or an `admin` |
| `POST /accounts/:id/token` | Admin | Issues a token, and ends the last one that it issued. It never ends `ADMIN_TOKEN` |
| `PUT /tariff` | Admin | Sets the prices |
| `POST /scenes` | Operator | Registers a scene |
| `POST /scenes/:id/correct` | Operator | Takes `taken_on`, and changes the scene's date |
| `POST /scenes/:id/withdraw` | Operator | Takes all of the scene's pictures off sale |
| `GET /scenes`, `/scenes/:id/pictures` | Operator | What's registered |
| `POST /runs` | Operator | Starts filling open lines, in the background |
| `GET /runs/:id` | Operator | Has `finished_at` once it's done, and any `failed_lines` |
| `GET /gaps` | Operator | The lines that need another pass, with the most pressing first |
| `POST /complaints/:id/uphold`, `…/dismiss` | Operator | Decides a complaint |
| `GET /tariff` | Customer | The prices |
| `POST /orders` | Customer | Places an order |
| `GET /orders`, `/orders/:id`, `/lines/:id`, `/lines/:id/tiles` | Customer | Progress |
| `POST /lines/:id/cancel` | Customer | Gives up the tiles that were never delivered |
| `POST /lines/:id/relax` | Customer | Eases a line's terms |
| `POST /lines/:id/close` | Customer | Ends a line, and credits the tiles that it has lost |
| `GET /notes?line_id=&run_id=`, `/notes/:id` | Customer | Delivery notes |
| `GET /credits?line_id=` | Customer | Credit notes, oldest first |
| `GET /bills?first_day=&last_day=` | Customer | A period's delivery notes (`notes`, `cents`), its credit notes (`credit_cents`) and the difference (`due_cents`), which may be negative |
| `POST /complaints` | Customer | Takes `line_id`, `scene_id`, `tiles` and `reason` |
| `GET /complaints?status=` | Customer | Those that are `pending`, `upheld` or `dismissed` |

Each role can use the routes of those below it. A customer reads their own rows, and the others read
everyone's. If a list has a `next`, pass it as `?after=` for the next page. To retry a write safely,
send an `idempotency-key` header.

## Limits

- **Wanted tiles.** A customer may have at most 250,000 tiles in state `wanted`, over all of their lines,
  including expired ones. A tile on two lines counts twice. An order that would pass that is refused
  whole, with 409 `too_many_wanted_tiles`. A delivery, a cancel or a close makes room at once.
- **Many orders at once.** A customer's orders take turns, and each keeps a database connection while it
  waits. So other customers' orders can be held up when those run out. While one customer sent 20 of the
  largest orders at once, another's small order took 3.5 s. Repeating that gave from 1 s to 10 s.
- **Large corrections.** A correction takes about a second for each 40,000 delivered tiles that hold the
  scene. It can get 503 if others keep writing meanwhile, above all if it takes over 2 s. It's safe to
  send again.
- **Nonstop corrections.** A correction goes before a run, so a constant stream of them can hold a run up
  for minutes while others write.
- **Paging the gaps.** They're ranked anew each day, so their `next` only lasts until midnight UTC. After
  that it gets 409 `stale_page`, and you start again from the first page. A write between two pages can
  move a gap too, so that it's listed twice or not at all.

## Upgrading

The server brings the database's tables up to date when it starts. Before you start a new build, stop
any copies of these older ones:
- A build from before credit notes can't read a credited tile. It won't start on the database afterward.
- A build from before scenes could be withdrawn doesn't have a customer's orders take turns. Two orders
  that reach different builds at once could pass the limit on wanted tiles, or the daily quota of lines.

## What's proved, checked and tested

The numbers in brackets are those of the rules in NOTES.md.

### Proved

One function decides what a run sends to a line (`plan`, in src/planner.stet). These are proved of it:
- Each picture that it sends is of the right tile, and within the line's dates, cloud and sharpness (1).
- Whenever it sends anything, all the pictures that the line then holds are within its spread (2).
- It charges the line's price for a tile that has never been delivered, and nothing for any other.
  A delivery is a `first` for a new tile, a `replacement` for a reopened one, and otherwise a `retake` (3).
- It sends nothing from a scene that's in another customer's exclusive period, and sends an exclusive
  line nothing from a scene that another customer has had (4).
- It never sends a picture that it's told is withdrawn (5, 14).
- On a line with no spread, it leaves no tile missing for which there's a picture that it may send,
  and sends no retakes.
- On a line with a spread, it takes the best of the dates that lose no tile: those that fill the most
  tiles, then those with the most replacements (7), and then those with the fewest retakes. So none
  that fill as many tiles would cost less.
- A line that's within its spread only gets retakes if it gains a tile too.

Another works out a relaxed line's terms (`Terms.relaxed`, in src/terms.stet). These are proved of it:
- It refuses just when one of the values is tighter than the line's.
- The new terms allow every picture and every spread that the old ones did, and have the same
  exclusive days (10). That they take the values that were asked for is only tested.

Three more things are proved:
- An exclusive line's period comes to exactly its days, for any delivery before the year 10,000, and an
  ordinary line has none (src/terms.stet).
- The search through all the scenes for a line's pictures is only made in that line's own turn, and never
  in a transaction that writes (src/main.stet).
- An order takes a lock before it counts the daily quota or the wanted tiles (src/orders.stet). That
  it's the customer's lock, and that the counts are right, is only tested.

The proofs about `plan` go by the pictures and earlier sales that it's given. Finding those and saving the
plan are only tested, and so is what each route does. So a run may send a line less than the scenes would
allow, as when a scene comes in during the run, or the line fails and is listed in `failed_lines`. The
proofs also don't say which of several usable scenes is chosen, how other ties between dates are broken,
or which line gets a scene first.

### Checked by the database

The database checks these at each commit, whatever code made the change, and refuses a write that breaks
one (src/database.stet). They aren't proved.
- Each new delivery describes its picture as it is then (11), and meets its line's limits (1).
- A line holds the pictures that it was last sent. They have their scenes' dates, even after a
  correction, and those keep the line's dates (1) and its spread (2).
- A tile's first delivery costs the line's price, and later ones are free. A note adds up, and a
  canceled tile is never delivered (3).
- A note's exclusive period is its line's, and no sale clashes with an exclusive one. A note's time is
  within a minute of the database's (4).
- A line loses a picture only to a later delivery or to its own upheld complaint about it. Upholding
  withdraws the picture (5).
- A withdrawn picture stays withdrawn, and is never delivered (5, 14).
- A closed line has no wanted or reopened tile, and its charges less its credits are its price for
  each tile that it holds (9). It stays closed, and gets no more delivery notes.
- Only a closed line is credited, at its price and at the database's time. Its credit notes list each
  credited tile once, and no other.
- A relaxed line's `ordered_terms` don't change, and the checks for 3 and 5 hold whatever its terms
  become (10).
- Delivery notes, deliveries, credit notes and decided complaints don't change, and aren't deleted.
  Bills are made from just those notes, so a correction can't change one (12).

It takes on trust a line's price and terms, and that it was an operator who upheld a complaint. It
doesn't check that a retake was needed.

### Only tested

`stet test` runs the real server on Postgres, with a simulated clock and network.
- Random histories of orders, scenes, runs, complaints and the rest are compared with a slow model
  (src/history.tests). That covers loading, saving, prices, bills, gaps and which corrections are refused.
- The choice of scenes and of dates is compared with a slow model too (src/planner.tests).
- A run is raced against new scenes, corrections, withdrawals, decisions, cancels, relaxing and closing
  (7, 11, 13, 14). It's also put through crashes, outages and lost replies.
- The limit on wanted tiles (8) and the daily quota are tried at their real sizes, and with orders that are
  sent at once. The database has no rule for either.
- Each route is tried as the wrong customer, and one customer's replies are compared with and without
  another's dealings (6). Those tests leave out what NOTES.md says that a customer can still work out.
- The gaps are paged with pauses that pass midnight (15).
- The database's own checks are tried with writes that they should refuse.

## Changing it

[AGENTS.md](AGENTS.md) says how the code is written. A run starts in src/runs.stet, and src/filling.stet
takes each line through the steps in src/filling/. A change has to pass these two commands, which take
about half an hour. The second includes the scripts in test/, which send the largest allowed requests to
the built server.

    stet prove --thorough
    stet test --thorough --scripts

The scripts in slow/ time runs and orders under load, and take a few minutes each. Run them too after a
change to how lines are filled or orders are placed. Each needs an empty database, as here:

    DATA=$(mktemp -d) PROGRAM=tmp/main PORT=8080 URL=http://127.0.0.1:8080 \
      kit/bin/with-database slow/busy.py
