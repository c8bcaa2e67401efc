// The shift that's on the screen, and the clock that drives it.
import ./art/puppet { Puppet }
import ./records
import ./rules/bank { ticks_a_second }
import ./rules/commands { Command }
import ./rules/cravings { Target }
import ./rules/heads { Head }
import ./rules/nights { Night }
import ./rules/watch { Watch }
import ./sound

// A hidden tab gets no frames, so a longer gap than this counts as a short one.
const longest_frame_ms = 250.0

// Beside the menu, the dog works a shift with nobody in charge.
pub type Phase = menu | working | paused | finished

pub var phase = Phase.menu
var watch = Watch(:first, 1)
pub live shift = @watch.shift
pub var puppet = Puppet {}

// The head that the next order goes to.
pub var chosen = Head.gobble

// The part of a tick that's left over from the last frame.
var spare_ticks = 0.0

pub fn start(night: Night) {
  sound.wake()
  begin(night, :working)

  // On a phone, the menu is long enough to scroll the picture out of sight.
  Window.scroll_into_view("top")
}

pub fn show_menu() { begin(:first, :menu) }

fn begin(night: Night, next_phase: Phase) {
  @watch = Watch(night, Random.below(1_000_000))
  @puppet = Puppet {}
  @chosen = :gobble
  @spare_ticks = 0.0
  @phase = next_phase
}

pub fn choose(head: Head) { @chosen = head }

pub fn order(head: Head, target: Target) {
  if @phase == :working { _ = @watch.order(head, target) }
}

pub fn command(given: Command) {
  if commands.target_for(@shift, @chosen, given) is some(target) { order(@chosen, target) }
}

pub fn unbraid() {
  if @phase == :working { @watch.start_unbraiding() }
}

pub fn pause() {
  if @phase == :working { @phase = :paused }
}

pub fn resume() {
  if @phase == :paused { @phase = :working }
}

task pause_when_away {
  loop {
    await Window.wait_for(["blur"])
    pause()
  }
}

pub fn pass_time(milliseconds: F64) {
  if @phase is :paused | :finished { return }
  @spare_ticks += min(milliseconds, longest_frame_ms) * F64(ticks_a_second) / 1000.0
  while @spare_ticks > 0.5 and not @shift.is_over() {
    @spare_ticks -= 1.0
    @watch.advance()
    @puppet.follow(@shift)
    if @phase == :working { sound.follow(@shift) }
  }

  if not @shift.is_over() { return }
  if @phase == :menu { show_menu() } else { finish() }
}

fn finish() {
  @phase = :finished
  records.note(@shift.night, @shift.tally.percent())
}
