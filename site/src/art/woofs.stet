// Where each barking head's WOOF goes, so that it covers neither another nor a walker's badge.
import ../rules/heads { Head }
import ../rules/shift { Shift }
import ../rules/vector { Vector }
import ./brush { xy }
import ./marks
import ./spacing { Patch }

// All that a WOOF covers as it rises from here. This has to follow any change to `paint_feelings`.
fn swept_from(origin: Vector) -> Patch {
  Patch { center: origin + xy(38.0, -53.0), half_size: xy(62.0, 28.0) }
}

// Where each head's feelings rise from, which is the head itself unless his WOOF has to make way.
pub fn origins(shift: Shift) -> List<Vector> {
  var taken = shift.walkers.values().filter(walker => walker.needs_attention()).map(walker => {
    Patch { center: marks.badge_center(walker), half_size: xy(19.0, 19.0) }
  })

  var found = List<Vector>()
  for head in Head.all {
    var origin = shift.dog.position(head)
    if shift.mind(head).activity == :barking {
      origin = spacing.nearest_clear(origin, place => {
        patch = swept_from(place)
        patch.is_in_sight() and not taken.any(other => patch.overlaps(other))
      })

      taken.push(swept_from(origin))
    }

    found.push(origin)
  }

  found
}
