// The page's state: which screen is showing, the shift that's on it, and the clock that drives it.
import ./art/captions { Caption }
import ./art/puppet { Puppet }
import ./records
import ./rules/bank { ticks_a_second }
import ./rules/commands { Command }
import ./rules/cravings { Target }
import ./rules/heads { Head }
import ./rules/nights { Night }
import ./rules/watch { Watch }
import ./rules/week { Ware, Week }
import ./saved_week
import ./sound

// A hidden tab gets no frames, so a longer gap than this counts as a short one.
const longest_frame_ms = 250.0

// Beside the menu, the dog works a shift with nobody in charge. At the stall, the week's coming
// night is waiting at its first tick.
pub type Phase = menu | stall | working | paused | finished

pub var phase = Phase.menu
var watch = Watch(:first, 1)
pub live shift = @watch.shift

// This is none in a single shift.
pub live week = @watch.week

// And this is none until the bell, too.
pub live week_after = @watch.week_after()
pub var puppet = Puppet {}
pub var shown_captions = List<Caption>()

// The head that the next order goes to.
pub var chosen = Head.gobble

// Another tab's change ended the night that led to this screen, which says so for as long as it
// shows.
pub var has_lost_night = false

// The part of a tick that's left over from the last frame.
var spare_ticks = 0.0

// How the screens follow each other.
//
//   From               To                 By
//   menu, finished     working            start, for a single shift
//   menu               stall              start_week or show_stall
//   stall              working            leave_stall
//   working            paused, and back   pause and resume
//   working            finished           finish, at the bell
//   paused, finished   menu or stall      leave_shift
//   stall, finished    menu               show_menu
//   any in a week      stall or menu      catch_up, once another tab has changed the week

// Every change of screen comes through here.
fn show(next: Phase) {
  // The stall begins again after a purchase, and the menu at the bell of the dog beside it. Neither
  // is a new screen, so word of a lost night stays up.
  if next == @phase { return }
  @phase = next
  @has_lost_night = false
}

// Shows a screen that has a shift at its first tick.
fn begin(take next_watch: Watch, next: Phase) {
  if next != @phase and next != :menu { get_ready() }
  @watch = next_watch
  @puppet = Puppet {}
  @shown_captions = []
  @chosen = :gobble
  @spare_ticks = 0.0
  show(next)
}

fn get_ready() {
  sound.wake()

  // On a phone, the menu and the stall are long enough to scroll the picture out of sight.
  Window.scroll_into_view("top")
}

fn single(night: Night) -> Watch { Watch(night, Random.below(1_000_000)) }

pub fn start(night: Night) { begin(single(night), :working) }

pub fn show_menu() { begin(single(:first), :menu) }

// Goes to the stall of the week that's saved, or to the menu if there's no night to come.
pub fn show_stall() {
  saved = saved_week.current else return show_menu()
  coming = Watch.in_week(saved) else return show_menu()
  begin(coming, :stall)
}

pub fn start_week() {
  saved_week.start_afresh()
  show_stall()
}

pub fn leave_stall() {
  if @phase == :stall { begin(@watch, :working) }
}

pub fn pause() {
  if @phase == :working { show(:paused) }
}

pub fn resume() {
  if @phase == :paused { show(:working) }
}

fn finish() {
  show(:finished)
  was = @week else return records.note(@shift.night, @shift.tally.percent())
  save(was, @week_after else panic("the bell has gone"))
}

pub fn leave_shift() {
  if @week is none { show_menu() } else { show_stall() }
}

// Sharing the week with other tabs. This one learns that another has changed it either at once, or
// when it next saves, as a tab that was frozen does. Both ways lead to catch_up.

task follow_other_tabs {
  restart on saved_week.current

  // A night that has finished is saved already, so its report stays up.
  if @phase != :finished and @week is not none and @week != saved_week.current { catch_up() }
}

// Keeps a purchase or a bell, unless another tab has got there first.
fn save(was: Week, now: Week) {
  if not saved_week.update(was, now) { return catch_up() }
  if now.coming() is none { records.note_week(now.standing()) }
}

// The other tab's week wins. A stall just shows it, but a night can't go on, and is lost.
fn catch_up() {
  is_night_lost = @phase != :stall
  show_stall()
  if is_night_lost {
    @has_lost_night = true
    Window.scroll_into_view("top")
  }
}

// The controls.

pub fn buy(head: Head, ware: Ware) {
  was = copy @week else return
  if @phase != :stall { return }
  var now = copy was
  now.buy(head, ware)
  save(was, now)

  // The coming night has to start with what was bought. Catching up may have shut the stall.
  if @phase == :stall { show_stall() }
}

pub fn choose(head: Head) { @chosen = head }

pub fn order(head: Head, target: Target) {
  if @phase == :working { _ = @watch.order(head, target) }
}

pub fn command(given: Command) {
  if commands.target_for(@shift, @chosen, given) is some(target) { order(@chosen, target) }
}

pub fn unbraid() {
  if @phase == :working { @watch.start_unbraiding() }
}

pub fn make_peace() {
  was = copy @week else return
  if @phase != :working { return }
  @watch.make_peace(@chosen)
  if @week is some(now) and now != was { save(was, now) }
}

// The clock.

task pause_when_away {
  loop {
    await Window.wait_for(["blur"])
    pause()
  }
}

pub fn pass_time(milliseconds: F64) {
  if @phase is :stall | :paused | :finished { return }
  @spare_ticks += min(milliseconds, longest_frame_ms) * F64(ticks_a_second) / 1000.0
  while @spare_ticks > 0.5 and not @shift.is_over() {
    @spare_ticks -= 1.0
    @watch.advance()
    @puppet.follow(@shift)
    @shown_captions = captions.follow(@shown_captions, @shift.news)
    if @phase == :working { sound.follow(@shift) }
  }

  if not @shift.is_over() { return }
  if @phase == :menu { show_menu() } else { finish() }
}
