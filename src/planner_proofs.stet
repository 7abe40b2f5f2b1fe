// The terms and lemmas behind the claims of `plan`, which can be read without them.
part of planner

// What `deliver` may return for one slot.
spec fn is_right(sent: Delivery?, buyer: Buyer, slot: Slot, window: Window?) -> Bool {
  is_kept = slot.state is :delivered(day) and is_inside(day, window)
  one = sent
    else return is_kept or every picture in slot.pictures {
      not (is_inside(picture.taken_on, window) and buyer.accepts(slot, picture))
    }

  not is_kept
    and one.tile == slot.tile
    and slot.pictures.has(one.picture)
    and is_inside(one.picture.taken_on, window)
    and buyer.accepts(slot, one.picture)
    and match slot.state {
      :wanted => one.kind is :first and one.cents == buyer.line.tile_cents
      :reopened => one.kind is :replacement and one.cents == 0
      :delivered(_) => one.kind is :retake and one.cents == 0
    }
}

spec fn is_offered(buyer: Buyer, slot: Slot, window: Window) -> Bool {
  any picture in slot.pictures {
    window.has(picture.taken_on) and buyer.accepts(slot, picture)
  }
}

spec fn loses_nothing(buyer: Buyer, slots: [Slot], window: Window) -> Bool {
  every slot in slots {
    not is_outside(slot, window) or is_offered(buyer, slot, window)
  }
}

// How many missing tiles the window would fill.
spec fn gain(buyer: Buyer, slots: [Slot], window: Window) -> Int {
  slots.count(slot => slot.state is not :delivered(_) and is_offered(buyer, slot, window))
}

// How many of those are reopened.
spec fn replacements(buyer: Buyer, slots: [Slot], window: Window) -> Int {
  slots.count(slot => slot.state is :reopened and is_offered(buyer, slot, window))
}

// How many delivered tiles would have to be retaken.
spec fn moves(slots: [Slot], window: Window) -> Int {
  slots.count(slot => is_outside(slot, window))
}

proof fn deliveries_add_up(plan: [Delivery?], buyer: Buyer, slots: [Slot], window: Window?) {
  require plan.size == slots.size
  require every i, slot in slots { is_right(plan[i], buyer, slot, window) }
  claim if window is some(days) { filled(plan) == gain(buyer, slots, days) }
  claim if window is some(days) { replaced(plan) == replacements(buyer, slots, days) }
  claim if window is some(days) { retaken(plan) <= moves(slots, days) }
}

// Puts the counts by which `windows` ranks in terms of slots.
proof fn counts_agree(buyer: Buyer, slots: [Slot], choices: [Choices], window: Window) {
  require choices.size == slots.size
  require every i, slot in slots { choices[i] == buyer.choices(slot) }
  claim loses_nothing(buyer, slots, window) == windows.covers_all_held(window, choices)
  claim if loses_nothing(buyer, slots, window) {
    choices.count(tile => windows.covers(window, tile))
      == slots.count(slot => slot.state is :delivered(_)) + gain(buyer, slots, window)
  }

  claim choices.count(tile => windows.replaces(window, tile)) == replacements(buyer, slots, window)
  claim choices.count(tile => windows.keeps(window, tile))
    == slots.count(slot => slot.state is :delivered(_)) - moves(slots, window)
  claim gain(buyer, slots, window) == 0 or any tile in choices { windows.covers(window, tile) }

  prove every i, slot in slots {
    choices[i].held == slot.held()
      and choices[i].is_reopened == (slot.state is :reopened)
      and windows.covers(window, choices[i])
        == ((slot.state is :delivered(_) and not is_outside(slot, window))
          or is_offered(buyer, slot, window))
  }
}

spec fn serves_as_well(chosen: Window?, other: Window, buyer: Buyer, slots: [Slot]) -> Bool {
  best = chosen else return gain(buyer, slots, other) == 0
  lead = gain(buyer, slots, best) - gain(buyer, slots, other)
  replaced_lead = replacements(buyer, slots, best) - replacements(buyer, slots, other)
  lead > 0
    or (lead == 0 and replaced_lead > 0)
    or (lead == 0 and replaced_lead == 0 and moves(slots, best) <= moves(slots, other))
}

// Any window that loses nothing is included in a ranked one, which comes no earlier than `best`.
proof fn first_is_best(
  buyer: Buyer,
  slots: [Slot],
  choices: [Choices],
  ranked: [Window],
  best: Window?,
  other: Window,
) {
  require choices.size == slots.size
  require every i, slot in slots { choices[i] == buyer.choices(slot) }
  require loses_nothing(buyer, slots, other)
  require if best is some(first) { loses_nothing(buyer, slots, first) }
  require every window in ranked {
    if loses_nothing(buyer, slots, window) {
      best is some(first) and windows.is_as_good(first, window, choices)
    }
  }

  require if any tile in choices { windows.covers(other, tile) } {
    any window in ranked { windows.includes(window, other, choices) }
  }

  claim serves_as_well(best, other, buyer, slots)

  counts_agree(buyer, slots, choices, other)
  if best is some(first) { counts_agree(buyer, slots, choices, first) }
  if ranked.first_where(window => windows.includes(window, other, choices)) is some(window) {
    counts_agree(buyer, slots, choices, window)
    prove loses_nothing(buyer, slots, window)
    prove windows.is_as_good(window, other, choices)
  } else {
    prove every slot in slots { slot.state is not :delivered(_) }
  }
}
