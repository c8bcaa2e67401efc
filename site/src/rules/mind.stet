// What one head is up to.
import ./cravings { Lure, Target }
import ./mood { Mood }

// A head that has finished something waits this long for an order, before it thinks for itself.
const attentive_ticks = 45

// Doze takes this long to come round from a nap.
const waking_ticks = 30

pub type Activity =
  | resting
  | reaching
  | sniffing
  | barking
  | eating
  | napping
  | waking
  | begging
  | basking

// `ticks` counts the time spent at the target.
pub data Job { target: Target, lure: Lure, is_ordered: Bool, ticks: Int = 0 }

pub data Mind {
  job: Job? = none,
  activity: Activity = :resting,
  pause_left: Int = 0,
  mood: Mood = Mood(),
}

pub fn Mind.has_order(self) -> Bool { @job is some(job) and job.is_ordered }

// A head is idle unless it has an order, is waiting for one, or is in the middle of a meal.
pub fn Mind.is_idle(self) -> Bool {
  not @has_order() and @pause_left == 0 and @activity != :eating
}

pub fn Mind.obey(edit self, target: Target, lure: Lure) {
  if @job is some(job) and job.target == target {
    @job = Job { ..job, is_ordered: true, ticks: if job.is_ordered { job.ticks } else { 0 } }
    return
  }

  @job = Job { target, lure, is_ordered: true }
  if @activity == :napping {
    @activity = :waking
    @pause_left = waking_ticks
  } else if @activity != :waking {
    @activity = :reaching
    @pause_left = 0
  }
}

pub fn Mind.indulge(edit self, target: Target, lure: Lure) {
  if @job?.target != target { @job = Job { target, lure, is_ordered: false } }
}

pub fn Mind.stop(edit self) {
  @job = none
  @activity = :resting
  @pause_left = attentive_ticks
}

// Spends a tick at the target, and returns how many that makes.
pub fn Mind.spend_tick(edit self, activity: Activity) -> Int {
  @activity = activity
  if edit @job is some(job) { job.ticks += 1 }
  @job?.ticks else 0
}
