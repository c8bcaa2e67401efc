// The body has no will of its own. It goes where it's pulled.
import math { pi }
import ./bank
import ./vector { Vector, turn_between }

const acceleration = 0.3
const glide = 0.9
const turn_speed = 0.035

// A pull of 1 is one head that's trying its hardest. The paws hold against much less than that.
const grip = 0.12

pub data Body {
  shoulders: Vector = bank.post,
  velocity: Vector = Vector {},
  // The direction in which the necks leave the shoulders.
  facing: F64 = pi,
  // How far the legs have got in their cycle, in radians.
  stride: F64 = 0.0,
}

pub fn Body.drag(edit self, pull: Vector) {
  // The body gives way a stride at a time, which is what makes it lurch.
  lurch = 1.0 + 0.6 * @stride.sin()
  force = pull.with_length(max(pull.length() - grip, 0.0))
  wanted = @shoulders + @velocity * glide + force * (acceleration * lurch)
  @velocity = bank.within_yard(wanted) - @shoulders
  @shoulders = bank.within_yard(wanted)
  @stride += @velocity.length() * 0.08
}

// The more the heads agree on a direction, the longer `gaze` is, and the faster the body turns.
pub fn Body.turn(edit self, gaze: Vector) {
  @facing += turn_between(@facing, gaze.angle()).clamp(-1.0, 1.0) * min(gaze.length(), 1.0)
    * turn_speed
}
