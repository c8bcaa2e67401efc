// Finding the things that a head can be after.
import ./bank
import ./cravings { Choice, Lure, Target }
import ./heads { Head }
import ./shift { Shift }
import ./vector { Vector }

// This is none once the target has gone, and for a pat, which comes to the head.
pub fn position(shift: Shift, target: Target) -> Vector? {
  match target {
    :item(id) => shift.items.by_id.get(id)?.position
    :walker(id) => shift.walkers.get(id)?.position
    :ferry => bank.ferry
    :dish => bank.dish
    :cushion => bank.cushion
    :pat => none
    :spot(x, y) => Vector { x: F64(x), y: F64(y) }
  }
}

// What a target is to this head, or none if there's nothing left for it to do there.
pub fn lure(shift: Shift, head: Head, target: Target) -> Lure? {
  match target {
    :item(id) => {
      if not shift.items.is_open_to(head, id) { return none }
      :thing((try shift.items.by_id.get(id)).kind)
    }
    :walker(id) => {
      walker = try shift.walkers.get(id)
      if not walker.needs_attention() { return none }
      if walker.role == :orpheus { :lullaby } else { :work }
    }
    :ferry => :ferry
    :dish => :dish
    :cushion => :cushion
    :pat | :spot(_, _) => :work
  }
}

// Everything on the bank that this head could go for.
pub fn choices(shift: Shift, head: Head) -> List<Choice> {
  var all: List<Target> = [:ferry, :dish, :cushion]
  for id, _ in shift.items.by_id { all.push(:item(id)) }
  for id, _ in shift.walkers { all.push(:walker(id)) }

  from = shift.dog.position(head)
  all.filter_map(target => {
    distance = from.distance_to(try position(shift, target)).to_int_clamped()
    Choice { target, lure: try lure(shift, head, target), distance }
  })
}

pub fn favorite(shift: Shift, head: Head) -> Choice? {
  cravings.favorite(head, choices(shift, head), shift.items.held_id(head) is not none)
}
