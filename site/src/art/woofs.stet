// Where each barking head's WOOF goes, so that it covers neither another nor a walker's badge.
import ../rules/bank
import ../rules/heads { Head }
import ../rules/shift { Shift }
import ../rules/vector { Vector }
import ./brush { xy }
import ./marks

data Patch { center: Vector, half_size: Vector }

fn Patch.overlaps(self, other: Patch) -> Bool {
  gap = @center - other.center
  room = @half_size + other.half_size
  gap.x.abs() < room.x and gap.y.abs() < room.y
}

// The key pattern is painted over the top and the bottom.
fn Patch.is_in_sight(self) -> Bool {
  @half_size.x <= @center.x <= bank.width - @half_size.x
    and @half_size.y + 28.0 <= @center.y <= bank.height - 28.0 - @half_size.y
}

// All that a WOOF covers as it rises from here. This has to follow any change to `paint_feelings`.
fn swept_from(origin: Vector) -> Patch {
  Patch { center: origin + xy(38.0, -53.0), half_size: xy(62.0, 28.0) }
}

// The ways in which a WOOF can be moved aside, with the shortest first. Moving it down counts as
// further, since that's where the faces are.
const nudges = List
  .filled_by(31 * 31, i => (i % 31 - 15, i / 31 - 15))
  .sorted_by(((across, down)) => across * across + down * down * if down > 0 { 9 } else { 1 })

// Where each head's feelings rise from, which is the head itself unless his WOOF has to make way.
pub fn origins(shift: Shift) -> List<Vector> {
  var taken = shift.walkers.values().filter(walker => walker.needs_attention()).map(walker => {
    Patch { center: marks.badge_center(walker), half_size: xy(19.0, 19.0) }
  })

  var found = List<Vector>()
  for head in Head.all {
    var origin = shift.dog.position(head)
    if shift.mind(head).activity == :barking {
      origin = nearest_clear(origin, taken)
      taken.push(swept_from(origin))
    }

    found.push(origin)
  }

  found
}

fn nearest_clear(usual: Vector, taken: [Patch]) -> Vector {
  for (across, down) in nudges {
    origin = usual + xy(F64(across), F64(down)) * 16.0
    patch = swept_from(origin)
    if patch.is_in_sight() and not taken.any(other => patch.overlaps(other)) { return origin }
  }

  usual
}
