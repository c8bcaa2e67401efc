// Finding room on the picture for words that would otherwise print over something.
import ../rules/bank
import ../rules/vector { Vector }
import ./brush { xy }

pub data Patch { center: Vector, half_size: Vector }

pub fn Patch.overlaps(self, other: Patch) -> Bool {
  gap = @center - other.center
  room = @half_size + other.half_size
  gap.x.abs() < room.x and gap.y.abs() < room.y
}

// The key pattern is painted over the top and the bottom.
pub fn Patch.is_in_sight(self) -> Bool {
  @half_size.x <= @center.x <= bank.width - @half_size.x
    and @half_size.y + 28.0 <= @center.y <= bank.height - 28.0 - @half_size.y
}

// The ways in which words can be moved aside, with the shortest first. Moving them down counts as
// further, since that's where the faces are.
const nudges = List
  .filled_by(31 * 31, i => (i % 31 - 15, i / 31 - 15))
  .sorted_by(((across, down)) => across * across + down * down * if down > 0 { 9 } else { 1 })

// This is the usual place if there's no clear one near it.
pub fn nearest_clear(usual: Vector, is_clear: fn(Vector) -> Bool) -> Vector {
  for (across, down) in nudges {
    place = usual + xy(F64(across), F64(down)) * 16.0
    if is_clear(place) { return place }
  }

  usual
}
