// The shift that's on the screen, and the clock that drives it.
import ./art/captions { Caption }
import ./art/puppet { Puppet }
import ./records
import ./rules/bank { ticks_a_second }
import ./rules/commands { Command }
import ./rules/cravings { Target }
import ./rules/heads { Head }
import ./rules/nights { Night }
import ./rules/watch { Watch }
import ./rules/week { Ware }
import ./saved_week
import ./sound

// A hidden tab gets no frames, so a longer gap than this counts as a short one.
const longest_frame_ms = 250.0

// Beside the menu, the dog works a shift with nobody in charge. At the stall, the week's coming
// night is waiting at its first tick.
pub type Phase = menu | stall | working | paused | finished

pub var phase = Phase.menu
var watch = Watch(:first, 1)
pub live shift = @watch.shift

// This is none in a single shift.
pub live week = @watch.week

// And this is none until the bell, too.
pub live week_after = @watch.week_after()
pub var puppet = Puppet {}
pub var shown_captions = List<Caption>()

// The head that the next order goes to.
pub var chosen = Head.gobble

// Another tab's change ended the night that led to this screen.
pub var has_lost_night = false

// The part of a tick that's left over from the last frame.
var spare_ticks = 0.0

pub fn start(night: Night) {
  begin(single(night), :working)
  get_ready()
}

fn get_ready() {
  sound.wake()

  // On a phone, the menu and the stall are long enough to scroll the picture out of sight.
  Window.scroll_into_view("top")
}

pub fn show_menu() { begin(single(:first), :menu) }

// Goes to the stall of the week that's saved, or to the menu if there's no night to come.
pub fn show_stall() {
  saved = saved_week.current else return show_menu()
  coming = Watch.in_week(saved) else return show_menu()
  if @phase != :stall { get_ready() }
  begin(coming, :stall)
}

pub fn start_week() {
  saved_week.start_afresh()
  show_stall()
}

pub fn buy(head: Head, ware: Ware) {
  was = @week else return
  if @phase != :stall { return }
  var now = copy was
  now.buy(head, ware)
  _ = saved_week.update(was, now)
  show_stall()
}

pub fn leave_stall() {
  if @phase != :stall { return }
  @phase = :working
  @has_lost_night = false
  get_ready()
}

pub fn leave_shift() {
  if @week is none { show_menu() } else { show_stall() }
}

// A night that another tab has worked, or bought something for, can't go on here.
task follow_other_tabs {
  restart on saved_week.current

  if @phase != :finished and @week is not none and @week != saved_week.current {
    if @phase == :stall { show_stall() } else { lose_night() }
  }
}

fn lose_night() {
  show_stall()
  @has_lost_night = true
  Window.scroll_into_view("top")
}

fn single(night: Night) -> Watch { Watch(night, Random.below(1_000_000)) }

fn begin(take next_watch: Watch, next_phase: Phase) {
  @watch = next_watch
  @puppet = Puppet {}
  @shown_captions = []
  @chosen = :gobble
  @spare_ticks = 0.0
  if next_phase != @phase { @has_lost_night = false }
  @phase = next_phase
}

pub fn choose(head: Head) { @chosen = head }

pub fn order(head: Head, target: Target) {
  if @phase == :working { _ = @watch.order(head, target) }
}

pub fn command(given: Command) {
  if commands.target_for(@shift, @chosen, given) is some(target) { order(@chosen, target) }
}

pub fn unbraid() {
  if @phase == :working { @watch.start_unbraiding() }
}

pub fn make_peace() {
  was = copy @week else return
  if @phase != :working { return }
  @watch.make_peace(@chosen)
  if @week is some(now) and now != was and not saved_week.update(was, now) { lose_night() }
}

pub fn pause() {
  if @phase == :working { @phase = :paused }
}

pub fn resume() {
  if @phase == :paused { @phase = :working }
}

task pause_when_away {
  loop {
    await Window.wait_for(["blur"])
    pause()
  }
}

pub fn pass_time(milliseconds: F64) {
  if @phase is :stall | :paused | :finished { return }
  @spare_ticks += min(milliseconds, longest_frame_ms) * F64(ticks_a_second) / 1000.0
  while @spare_ticks > 0.5 and not @shift.is_over() {
    @spare_ticks -= 1.0
    @watch.advance()
    @puppet.follow(@shift)
    @shown_captions = captions.follow(@shown_captions, @shift.news)
    if @phase == :working { sound.follow(@shift) }
  }

  if not @shift.is_over() { return }
  if @phase == :menu { show_menu() } else { finish() }
}

fn finish() {
  @phase = :finished
  was = @week else return records.note(@shift.night, @shift.tally.percent())
  now = @week_after else panic("the bell has gone")
  if not saved_week.update(was, now) { return lose_night() }
  if now.coming() is none { records.note_week(now.standing()) }
}
