// Finding the things that a head can be after.
import ./bank
import ./cravings { Choice, Lure, Target }
import ./heads { Head }
import ./shift { Shift }
import ./vector { Vector }

// This is none once the target has gone, and for a pat, which comes to the head.
pub fn position(shift: Shift, target: Target) -> Vector? {
  match target {
    :item(id) => shift.items.by_id.get(id)?.position
    :walker(id) => shift.walkers.get(id)?.position
    :ferry => bank.ferry
    :dish => bank.dish
    :cushion => bank.cushion
    :pat => none
    :spot(x, y) => Vector { x: F64(x), y: F64(y) }
  }
}

pub fn heads_needed(shift: Shift, target: Target) -> Int {
  if target is :walker(id) and shift.walkers.get(id) is some(it) { it.role.heads_needed } else { 1 }
}

// Whether a head is on strike against what an order to this target would have him do. Taking a
// throw back to the ferry isn't picking it up.
pub fn refuses(shift: Shift, head: Head, target: Target) -> Bool {
  match target {
    :item(id) => shift.items.by_id.get(id) is some(item)
      and item.kind.is_throw
      and shift.terms.is_refused(head, :fetch)
    :walker(id) => shift.walkers.get(id) is some(walker)
      and walker.needs_attention()
      and shift.terms.is_refused(head, walker.role.duty)
    else => false
  }
}

// What a target is, whoever may be holding it.
pub spec fn nature(shift: Shift, target: Target) -> Lure? {
  match target {
    :item(id) => if shift.items.by_id.get(id) is some(item) {
      some(Lure.thing(item.kind))
    } else {
      none
    }
    :walker(id) => if shift.walkers.get(id) is some(walker) and walker.effort_left > 0 {
      some(if walker.role == :orpheus { Lure.lullaby } else { Lure.work })
    } else {
      none
    }
    :ferry => :ferry
    :dish => :dish
    :cushion => :cushion
    else => :work
  }
}

// Things may have gone or changed mouths, but nothing has turned up or become something else.
pub spec fn has_nothing_new(before: Shift, after: Shift) -> Bool {
  (every id, item in after.items.by_id { before.items.by_id.get(id)?.kind == item.kind })
    and every id, walker in after.walkers {
      if walker.effort_left > 0 { nature(before, :walker(id)) == nature(after, :walker(id)) }
    }
}

// A head that was idle has chosen for himself, and nothing that's now on the bank is more to his
// taste, unless another head had it or has it. If he has no job, he has just used up a mouthful.
pub spec fn has_chosen(before: Shift, after: Shift, head: Head) -> Bool {
  is_mouth_full = before.items.held_id(head) is not none
  is_mid_meal = before.mind(head).job is some(meal) and meal.target is :item(_) and meal.ticks > 0
  job = after.mind(head).job
    else return (is_mouth_full or is_mid_meal) and after.items.held_id(head) is none
  if nature(after, job.target) is some(found) and found != job.lure { return false }
  wanted = cravings.craving(head, job.lure, is_mouth_full)
  not job.is_ordered and wanted > 0 and every target: Target {
    if not is_in_another_mouth(before, head, target)
        and not is_in_another_mouth(after, head, target)
        and nature(after, target) is some(rival) {
      cravings.craving(head, rival, is_mouth_full) <= wanted
    }
  }
}

pub spec fn is_in_another_mouth(shift: Shift, head: Head, target: Target) -> Bool {
  target is :item(id) and any other: Head { other != head and shift.items.held_id(other) == id }
}

// What a target is to this head, or none if there's nothing left for it to do there.
pub fn lure(shift: Shift, head: Head, target: Target) -> Lure? {
  claim result
    == if is_in_another_mouth(shift, head, target) { none } else { nature(shift, target) }

  match target {
    :item(id) => {
      if not shift.items.is_open_to(head, id) { return none }
      :thing((try shift.items.by_id.get(id)).kind)
    }
    :walker(id) => {
      walker = try shift.walkers.get(id)
      if not walker.needs_attention() { return none }
      if walker.role == :orpheus { :lullaby } else { :work }
    }
    :ferry => :ferry
    :dish => :dish
    :cushion => :cushion
    :pat | :spot(_, _) => :work
  }
}

// Everything on the bank that this head could go for.
pub fn choices(shift: Shift, head: Head) -> List<Choice> {
  claim every choice in result {
    lure(shift, head, choice.target) == choice.lure
      and distance_to(shift, head, choice.target) == choice.distance
  }

  claim every target: Target {
    if target is not :pat | :spot(_, _) and lure(shift, head, target) is not none {
      any choice in result { choice.target == target }
    }
  }

  var all: List<Target> = [:ferry, :dish, :cushion]
  for id, _ in shift.items.by_id { all.push(:item(id)) }
  for id, _ in shift.walkers { all.push(:walker(id)) }

  prove all.has(:ferry) and all.has(:dish) and all.has(:cushion)
  prove every id, _ in shift.items.by_id { all.has(:item(id)) }
  prove every id, _ in shift.walkers { all.has(:walker(id)) }
  prove every target: Target {
    if target is not :pat | :spot(_, _) and lure(shift, head, target) is not none {
      all.has(target) and position(shift, target) is not none
    }
  }

  from = shift.dog.position(head)
  all.filter_map(target => {
    distance = from.distance_to(try position(shift, target)).to_int_clamped()
    Choice { target, lure: try lure(shift, head, target), distance }
  })
}

spec fn distance_to(shift: Shift, head: Head, target: Target) -> Int {
  point = position(shift, target) else return 0
  shift.dog.position(head).distance_to(point).to_int_clamped()
}

spec fn appetite(shift: Shift, head: Head, target: Target) -> Int {
  found = lure(shift, head, target) else return 0
  cravings.craving(head, found, shift.items.held_id(head) is not none)
}

// He craves it, and there's nothing on the bank that he craves more, or as much and is nearer.
pub spec fn is_favorite(shift: Shift, head: Head, target: Target) -> Bool {
  wanted = appetite(shift, head, target)
  wanted > 0 and every other: Target {
    rival = appetite(shift, head, other)
    wanted > rival
      or (wanted == rival and distance_to(shift, head, target) <= distance_to(shift, head, other))
  }
}

pub proof fn favorite_is_chosen(before: Shift, after: Shift, head: Head) {
  claim if has_nothing_new(before, after)
      and after.mind(head).job is some(job)
      and not job.is_ordered
      and is_favorite(before, head, job.target)
      and lure(before, head, job.target) == job.lure {
    has_chosen(before, after, head)
  }
}

pub fn favorite(shift: Shift, head: Head) -> Choice? {
  // There's always the dish, the ferry or the cushion.
  claim result is some(choice)
    and is_favorite(shift, head, choice.target)
    and lure(shift, head, choice.target) == choice.lure

  prove every target in [Target.dish, :ferry, :cushion] {
    lure(shift, head, target) is not none
      and any choice in choices(shift, head) { choice.target == target }
  }

  cravings.favorite(head, choices(shift, head), shift.items.held_id(head) is not none)
}
