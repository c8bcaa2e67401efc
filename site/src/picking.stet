// Which head a press on the picture picks.
import ./art/hound { back_to_front, face_covers }
import ./art/puppet { Puppet }
import ./rules/commands
import ./rules/heads { Head }
import ./rules/shift { Shift }
import ./rules/vector { Vector }

// `picked` is the head that was picked before the press, and so is painted in front.
pub fn pressed_head(shift: Shift, puppet: Puppet, picked: Head, point: Vector) -> Head? {
  spec layers = back_to_front(picked)
  spec is_on_a_face = any head: Head { face_covers(shift, puppet, head, point) }

  // Faces decide which head a press picks, and never whether it picks one.
  claim (result is none) == (commands.nearest_head(shift, point) is none)
  claim if not is_on_a_face { result == commands.nearest_head(shift, point) }

  // On a face, it's a head that's painted there, and that no other is painted over.
  claim if is_on_a_face and result is some(head) {
    face_covers(shift, puppet, head, point) and every depth in 0..3 {
      if layers[depth] == head {
        every above in depth + 1..3 { not face_covers(shift, puppet, layers[above], point) }
      }
    }
  }

  nearest = try commands.nearest_head(shift, point)
  back_to_front(picked).last_where(head => face_covers(shift, puppet, head, point)) else nearest
}
