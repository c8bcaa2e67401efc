// The shift that's on the screen, and the clock that drives it.
import ./art/puppet { Puppet }
import ./rules/bank { ticks_a_second }
import ./rules/shift { Shift }

// A hidden tab gets no frames, so a longer gap than this counts as a short one.
const longest_frame_ms = 250.0

pub var shift = Shift(:first, 1)
pub var puppet = Puppet {}

// The part of a tick that's left over from the last frame.
var spare_ticks = 0.0

pub fn pass_time(milliseconds: F64) {
  @spare_ticks += min(milliseconds, longest_frame_ms) * F64(ticks_a_second) / 1000.0
  while @spare_ticks > 0.5 {
    @spare_ticks -= 1.0
    @shift.advance()
    @puppet.follow(@shift)
  }
}
