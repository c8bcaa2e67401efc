// What one head is up to.
import ./cravings { Lure, Target }
import ./mood { Mood, Percent, usual_percent }

// A head that has finished something waits this long for an order, before it thinks for itself.
const attentive_ticks = 45

// A head takes this long to come round when its nap is broken.
const waking_ticks = 30

pub type Activity =
  | resting
  | reaching
  | sniffing
  | barking
  | eating
  | napping
  | waking
  | begging
  | basking

// `ticks` counts the time spent at the target.
pub data Job { target: Target, lure: Lure, is_ordered: Bool, ticks: Int = 0 }

pub type Mind {
  pub readonly job: Job? = none,
  pub activity: Activity = :resting,
  pub readonly pause_left: Int = 0,
  // This runs down whatever the head is told in the meantime, and during an unbraiding too.
  pub readonly waking_left: Int = 0,
  pub mood: Mood = Mood(),
}
  // Only a head with no job waits for an order.
  claim @job is none or @pause_left == 0
  claim 0 <= @waking_left <= 30
  // Only the passing of a tick shortens the wait.
  claim every method except [come_round] { @waking_left >= old @waking_left }

pub fn Mind.new(mood: Percent = usual_percent) -> Mind { Mind { mood: Mood(percent: mood) } }

pub fn Mind.has_order(self) -> Bool { @job is some(job) and job.is_ordered }

pub fn Mind.is_waking(self) -> Bool { @waking_left > 0 }

// He has an order to this target, and is awake enough to act on it.
pub fn Mind.is_carrying_out(self, target: Target) -> Bool {
  @has_order() and @job?.target == target and not @is_waking()
}

// A head is idle unless it has an order, is waiting for one, or is in the middle of a meal.
pub fn Mind.is_idle(self) -> Bool {
  not @has_order() and @pause_left == 0 and @activity != :eating
}

// A head that's waking isn't napping, so he can't be woken again. One with no job is idle once his
// wait for an order is over, which is within three quarters of a second. One with a job is doing
// something that can be done at its target.
pub spec fn Mind.makes_sense(self) -> Bool {
  0 <= @pause_left <= 45
    and (if @is_waking() { @activity != :napping })
    and if @job is some(job) {
      @pause_left == 0 and suits(@activity, job.target)
    } else {
      @activity == :resting
    }
}

spec fn suits(activity: Activity, target: Target) -> Bool {
  match activity {
    :resting => false
    :reaching | :waking => true
    :sniffing | :barking => target is :walker(_)
    :eating => target is :item(_)
    :napping => target is :walker(_) | :cushion
    :begging => target is :ferry | :dish
    :basking => target == :pat
  }
}

pub spec fn Mind.thinks_as(self, other: Mind) -> Bool {
  @job == other.job and @activity == other.activity and @pause_left == other.pause_left
}

pub fn Mind.obey(edit self, target: Target, lure: Lure) {
  spec naps_on = target == :cushion and old @job?.target == target
  spec is_woken = old @activity == :napping and not naps_on
  claim @waking_left == if is_woken { 30 } else { old @waking_left }
  claim if is_woken { @activity == :waking }
  claim @has_order() and @job?.target == target

  if target != :cushion or @job?.target != target { @wake() }
  if @job is some(job) and job.target == target {
    @job = Job { ..job, is_ordered: true, ticks: if job.is_ordered { job.ticks } else { 0 } }
    return
  }

  @pause_left = 0
  @job = Job { target, lure, is_ordered: true }
  @activity = if @is_waking() { :waking } else { :reaching }
}

// Takes a head off its job, at the player's word.
pub fn Mind.call_off(edit self) {
  claim @waking_left == if old @activity == :napping { 30 } else { old @waking_left }

  @wake()
  @stop()
}

fn Mind.wake(edit self) {
  if @activity != :napping { return }
  @activity = :waking
  @waking_left = waking_ticks
}

pub fn Mind.come_round(edit self) {
  if @is_waking() { @waking_left -= 1 }
}

pub fn Mind.wait_a_tick(edit self) {
  if @pause_left > 0 { @pause_left -= 1 }
}

// Goes on from picking a thing up to taking it back.
pub fn Mind.make_for_ferry(edit self) {
  if @job is some(job) { @job = Job { ..job, target: :ferry, ticks: 0 } }
}

pub fn Mind.indulge(edit self, target: Target, lure: Lure) {
  proved require @pause_left == 0

  ticks = if @job is some(job) and job.target == target { job.ticks } else { 0 }
  @job = Job { target, lure, is_ordered: false, ticks }
}

pub fn Mind.stop(edit self) {
  @job = none
  @activity = :resting
  @pause_left = attentive_ticks
}

// Spends a tick at the target, and returns how many that makes.
pub fn Mind.spend_tick(edit self, activity: Activity) -> Int {
  @activity = activity
  if edit @job is some(job) { job.ticks += 1 }
  @job?.ticks else 0
}
