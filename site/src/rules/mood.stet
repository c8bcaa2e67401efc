// How well looked after a head feels. Only the player's attention cheers it up, so a head that
// gets all it craves by itself can still be the neglected one.
import ./bank { ticks_a_second }
import ./heads { Head }

// A mood sinks by a point a tick, which is one and a half percent a second.
const points_a_percent = 40
const full = 100 * points_a_percent
pub const sulking_percent = 30
pub const usual_percent = 70

pub type Percent = Int where 0 <= it <= 100

// `history` has the mood at the start of the shift, and after each second of it.
pub type Mood { points: Int, pub readonly history: List<Percent> }
  claim 0 <= @points <= full and @history.size > 0

pub fn Mood.new(percent: Percent = usual_percent) -> Mood {
  Mood { points: percent * points_a_percent, history: [percent] }
}

pub fn Mood.percent(self) -> Percent { @points / points_a_percent }

pub fn Mood.is_sulking(self) -> Bool { @percent() < sulking_percent }

pub fn Mood.cheer(edit self, percent: Percent) {
  @points = min(@points + percent * points_a_percent, full)
}

pub fn Mood.advance(edit self, tick: Int) {
  claim @points == max(old @points - 1, 0)

  // It's read once a second.
  claim @history == if tick % 60 == 0 { old @history + [@percent()] } else { old @history }

  @points = max(@points - 1, 0)
  if tick % ticks_a_second == 0 { @history.push(@percent()) }
}

pub fn Mood.average(self) -> Int {
  claim result * @history.size <= @history.sum() < (result + 1) * @history.size

  @history.sum() / @history.size
}

pub spec fn Mood.is_above(self, other: Mood) -> Bool { @points > other.points }

pub spec fn Mood.is_cheered_by(self, percent: Int, before: Mood) -> Bool {
  @points == min(before.points + percent * points_a_percent, full)
}

// The heads that were least happy, given each one's average mood. There are several only in a tie.
pub fn most_neglected(averages: [Int; 3]) -> List<Head> {
  claim every head: Head {
    result.has(head) == averages.all(other => averages[Int(head)] <= other)
  }

  claim not result.is_empty()

  lowest = min(averages[0], min(averages[1], averages[2]))
  Head.all.filter(head => averages[Int(head)] == lowest)
}
