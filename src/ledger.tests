// A slow model of the service for history.tests, written from NOTES.md. It uses none of the
// service's code or types. It doesn't break ties between scenes, so it's told what each run sent,
// and judges that.
import json { Json }
import time { Date }

pub data Terms {
  first_day: Date,
  last_day: Date,
  max_cloud: Int,
  min_sharpness: Int,
  max_spread_days: Int?,
  exclusive_days: Int,
}

pub Terms is Json

pub data Quality { tile: Text, cloud: Int, sharpness: Int }
pub Quality is Json

pub data Scene { id: Int, taken_on: Date, pictures: List<Quality>, is_withdrawn: Bool = false }

pub data Slot {
  tile: Text,
  held: Picture? = none,
  is_paid: Bool = false,
  is_canceled: Bool = false,
  is_credited: Bool = false,
}

pub data Line {
  id: Int,
  customer_id: Int,
  terms: Terms,
  ordered_terms: Terms,
  price: Int,
  slots: List<Slot>,
  is_closed: Bool = false,
}

pub data Relaxation {
  first_day: Date?,
  last_day: Date?,
  max_cloud: Int?,
  min_sharpness: Int?,
  max_spread_days: Int?,
}

pub Relaxation is Json

pub data Complaint {
  id: Int,
  line_id: Int,
  scene_id: Int,
  tiles: List<Text>,
  status: Text = "pending",
}

pub Complaint is Json

// These are as the service sends them.
pub data Picture { scene_id: Int, taken_on: Date, cloud: Int, sharpness: Int }
pub data Delivery { tile: Text, picture: Picture, kind: Text, cents: Int }

pub data Heading {
  customer_id: Int,
  line_id: Int,
  issued_at: Moment,
  exclusive_until: Moment?,
  cents: Int,
}

pub data Note { note: Heading, deliveries: List<Delivery> }
pub Note is Json

pub data Credit { customer_id: Int, line_id: Int, tiles: List<Text>, cents: Int }
pub Credit is Json

pub data Bill { customer_id: Int, notes: Int, cents: Int, credit_cents: Int, due_cents: Int }
pub Bill is Json

pub data Gap {
  line_id: Int,
  deadline: Date,
  value_cents: Int,
  cents_per_day: Int,
  missing: List<Text>,
  retake: List<Text>,
}

pub Gap is Json

pub data Ledger {
  today: Date,
  scenes: List<Scene> = [],
  lines: List<Line> = [],
  notes: List<Note> = [],
  complaints: List<Complaint> = [],
  credits: List<(Date, Credit)> = [],
}

pub fn after(day: Date, days: Int) -> Date { day.plus_days(days) else panic("it's about 2027") }

pub fn Slot.state(self) -> Text {
  if @is_canceled { return "canceled" }
  if @is_credited { return "credited" }
  if @held is not none { return "delivered" }
  if @is_paid { "reopened" } else { "wanted" }
}

fn Line.missing(self) -> List<Text> {
  @slots.filter(slot => slot.state() is "wanted" | "reopened").map(slot => copy slot.tile)
}

pub fn Line.status(self, today: Date) -> Text {
  if @is_closed { return "closed" }
  if not @missing().is_empty() {
    return if today > @terms.last_day { "expired" } else { "open" }
  }

  if @slots.any(slot => slot.is_canceled) { "canceled" } else { "complete" }
}

pub fn Line.cancel(edit self) {
  for edit slot in @slots { slot.is_canceled = not slot.is_paid }
}

// Returns the code with which the service has to refuse it, if any.
pub fn Line.relax(edit self, asked: Relaxation) -> Text? {
  if @is_closed { return "line_closed" }

  var terms = copy @terms
  if asked.first_day is some(day) {
    if day > terms.first_day { return "not_looser" }
    terms.first_day = day
  }

  if asked.last_day is some(day) {
    if day < terms.last_day { return "not_looser" }
    terms.last_day = day
  }

  if asked.max_cloud is some(cloud) {
    if cloud < terms.max_cloud { return "not_looser" }
    terms.max_cloud = cloud
  }

  if asked.min_sharpness is some(sharpness) {
    if sharpness > terms.min_sharpness { return "not_looser" }
    terms.min_sharpness = sharpness
  }

  if asked.max_spread_days is some(days) {
    if days < (terms.max_spread_days else return "not_looser") { return "not_looser" }
    terms.max_spread_days = days
  }

  @terms = terms
  none
}

// Returns the code with which the service has to refuse it, if any.
pub fn Ledger.correct(edit self, scene_index: Int, day: Date) -> Text? {
  if day > @today { return "future_scene" }

  var lines = copy @lines
  for edit line in lines {
    for edit slot in line.slots {
      if edit slot.held is some(picture) and picture.scene_id == @scenes[scene_index].id {
        picture.taken_on = day
      }
    }
  }

  if not lines.all(line => line.keeps_its_dates()) { return "outside_terms" }
  @lines = lines
  @scenes[scene_index].taken_on = day
  none
}

fn Line.keeps_its_dates(self) -> Bool {
  @slots.filter_map(slot => slot.held?.taken_on).all(day => {
    @terms.first_day <= day <= @terms.last_day and @slots.all(slot => slot.fits_with(day, @terms))
  })
}

pub fn Ledger.close(edit self, line_index: Int) {
  @lines[line_index].is_closed = true
  @lines[line_index].cancel()
  @credit(line_index, @lines[line_index].missing())
}

fn Ledger.credit(edit self, line_index: Int, take tiles: List<Text>) {
  if tiles.is_empty() { return }

  for edit slot in @lines[line_index].slots {
    if tiles.has(slot.tile) { slot.is_credited = true }
  }

  line = @lines[line_index]
  cents = line.price * tiles.size
  @credits.push((@today, Credit { customer_id: line.customer_id, line_id: line.id, tiles, cents }))
}

pub fn Note.has_scene(self, scene_id: Int) -> Bool {
  @deliveries.any(sent => sent.picture.scene_id == scene_id)
}

pub fn Ledger.line(self, id: Int) -> read Line {
  @lines.first_where(line => line.id == id) else panic("there's no line {id}")
}

// It has the note's line, and all of its scenes.
pub fn Ledger.could_issue(self, note: Note) -> Bool {
  @lines.any(line => line.id == note.note.line_id)
    and note.deliveries.all(sent => @scenes.any(scene => scene.id == sent.picture.scene_id))
}

// A history takes only seconds of each day, so a period is over by any run on its last date.
fn Ledger.is_barred(self, line: Line, scene_id: Int) -> Bool {
  @notes.any(earlier => {
    end = after(time.date(earlier.note.issued_at), @line(earlier.note.line_id).terms.exclusive_days)
    earlier.note.customer_id != line.customer_id
      and earlier.has_scene(scene_id)
      and (line.terms.exclusive_days > 0 or @today < end)
  })
}

pub fn Ledger.is_withdrawn(self, scene: Scene, tile: Str) -> Bool {
  scene.is_withdrawn
    or @complaints.any(
      one => one.status == "upheld" and one.scene_id == scene.id and one.tiles.has(tile)
    )
}

// The pictures of a tile that the line may be sent now.
fn Ledger.offers(self, line: Line, tile: Str) -> List<Picture> {
  var found = List<Picture>()
  for scene in @scenes {
    Quality { tile: _, cloud, sharpness } =
      scene.pictures.first_where(one => one.tile == tile) else continue
    if scene.taken_on < line.terms.first_day or scene.taken_on > line.terms.last_day { continue }
    if cloud > line.terms.max_cloud or sharpness < line.terms.min_sharpness { continue }
    if @is_barred(line, scene.id) or @is_withdrawn(scene, tile) { continue }
    found.push(Picture { scene_id: scene.id, taken_on: scene.taken_on, cloud, sharpness })
  }

  found
}

// Tries every window of dates, and returns the most tiles that the line could hold without losing
// one, how many of them could then be replacements, and how many it could then keep as they are.
fn Ledger.best_outcome(self, line: Line) -> (Int, Int, Int) {
  var best = (0, 0, 0)
  for start in line.terms.first_day.through(line.terms.last_day) {
    end = line.terms.max_spread_days.map(days => after(start, days)) else line.terms.last_day
    var covered = 0, replaced = 0, kept = 0, lost = 0
    for slot in line.slots.filter(one => not one.is_canceled and not one.is_credited) {
      if slot.held is some(held) and start <= held.taken_on <= end {
        covered += 1
        kept += 1
      } else if @offers(line, slot.tile).any(offer => start <= offer.taken_on <= end) {
        covered += 1
        if slot.state() == "reopened" { replaced += 1 }
      } else if slot.held is not none {
        lost += 1
      }
    }

    if lost == 0 { best = max(best, (covered, replaced, kept)) }
  }

  best
}

// Takes a run's notes in the order of their ids.
pub fn Ledger.judge_run(edit self, notes: [Note]) {
  var next = 0
  for is_exclusive in [true, false] {
    for i in 0..@lines.size {
      if (@lines[i].terms.exclusive_days > 0) != is_exclusive { continue }
      best = @best_outcome(@lines[i])
      var sent = 0, replaced = 0
      if notes.get(next) is some(note) and note.note.line_id == @lines[i].id {
        @judge_note(i, note)
        sent = note.deliveries.size
        replaced = note.deliveries.count(one => one.kind == "replacement")
        next += 1
      }

      held = @lines[i].slots.count(slot => slot.held is not none)
      expect (held, replaced, held - sent) == best
    }
  }

  expect next == notes.size
}

fn Ledger.judge_note(edit self, line_index: Int, note: Note) {
  line = copy @lines[line_index]
  expect not line.is_closed
  (heading, days) = (note.note, line.terms.exclusive_days)
  expect heading.customer_id == line.customer_id and time.date(heading.issued_at) == @today
  expect heading.exclusive_until
    == if days > 0 { some(heading.issued_at + 24h * days) } else { none }
  expect not note.deliveries.is_empty() and heading.cents == note.deliveries.sum(sent => sent.cents)
  for sent in note.deliveries {
    edit slot = @lines[line_index].slots.first_where(one => one.tile == sent.tile)
      else panic("line {line.id} has no tile {sent.tile}")
    expect (slot.state(), sent.kind, sent.cents) is ("delivered", "retake", 0)
      | ("reopened", "replacement", 0)
      | ("wanted", "first", _)
    expect slot.is_paid or sent.cents == line.price
    slot.held = sent.picture
    slot.is_paid = true
    expect @offers(line, sent.tile).has(sent.picture)
  }

  @notes.push(note)
}

pub fn Ledger.bills(self, first_day: Date, last_day: Date) -> List<Bill> {
  issued = @notes.filter(one => first_day <= time.date(one.note.issued_at) <= last_day)
  var bills = List<Bill>()
  for customer_id in Set.of(@lines.map(line => line.customer_id)).keys().sorted() {
    notes = issued.filter(one => one.note.customer_id == customer_id)
    credits = @credits.filter(
      ((day, one)) => first_day <= day <= last_day and one.customer_id == customer_id
    )
    if notes.is_empty() and credits.is_empty() { continue }
    cents = notes.sum(one => one.note.cents)
    credit_cents = credits.sum(((_, one)) => one.cents)
    due_cents = cents - credit_cents
    bills.push(Bill { customer_id, notes: notes.size, cents, credit_cents, due_cents })
  }

  bills
}

// Returns the code with which the service has to refuse the complaint, if any.
pub fn Ledger.objection(self, new: Complaint) -> Text? {
  slots = @line(new.line_id).slots
  if not new.tiles.all(
    tile => slots.any(slot => slot.tile == tile and slot.held?.scene_id == new.scene_id)
  ) {
    return "not_held"
  }

  is_repeat = @complaints.any(old => {
    (old.line_id, old.scene_id) == (new.line_id, new.scene_id)
      and old.status == "pending"
      and old.tiles.any(tile => new.tiles.has(tile))
  })

  if is_repeat { "already_pending" } else { none }
}

pub fn Ledger.decide(edit self, index: Int, is_upheld: Bool) {
  @complaints[index].status = if is_upheld { "upheld" } else { "dismissed" }
  if not is_upheld { return }

  complaint = copy @complaints[index]
  for i in 0..@lines.size {
    if @lines[i].id != complaint.line_id { continue }
    var lost = List<Text>()
    for edit slot in @lines[i].slots {
      if complaint.tiles.has(slot.tile) and slot.held?.scene_id == complaint.scene_id {
        slot.held = none
        lost.push(slot.tile)
      }
    }

    if @lines[i].is_closed { @credit(i, lost) }
  }
}

fn Slot.fits_with(self, day: Date, terms: Terms) -> Bool {
  held = @held else return true
  spread = terms.max_spread_days else return true
  day <= after(held.taken_on, spread)
}

pub fn Ledger.gaps(self) -> List<Gap> {
  var ranked = List<(F64, Gap)>()
  for line in @lines.filter(line => line.status(@today) == "open") {
    days = @today.through(line.terms.last_day)
    deadline = days.last_where(day => line.slots.all(slot => slot.fits_with(day, line.terms)))
      else line.terms.last_day
    (value_cents, days_left) = (line.price * line.missing().size, @today.through(deadline).size)
    stale = line.slots.filter(slot => not slot.fits_with(deadline, line.terms))
    gap = Gap {
      line_id: line.id,
      deadline,
      value_cents,
      cents_per_day: value_cents / days_left,
      missing: line.missing(),
      retake: stale.map(slot => copy slot.tile),
    }

    ranked.push((F64(value_cents) / F64(days_left), gap))
  }

  ranked.sorted_by(((rate, gap)) => (-rate, gap.deadline, gap.line_id)).map(((_, gap)) => copy gap)
}
