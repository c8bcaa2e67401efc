import ../rules/bank
import ../rules/fixtures { quiet_shift }
import ../rules/shift { Shift }
import ../rules/walkers { Walker }

// Moves on a tick, and checks that no caption has jumped, been left out, or covers another.
fn checked_tick(edit shift: Shift, edit shown: List<Caption>) {
  shift.advance()
  before = copy shown
  shown = follow(shown, shift.news)
  expect shown.map(it => it.news) == shift.news.filter(it => it.event is not :uncrossed | :thrown)
  expect before.all(caption => shown.has(caption) or not shift.news.has(caption.news))

  // In the widest of the fonts, a letter averages 0.55 of its size across. A line is 1.15 high.
  boxes = shown.filter(caption => caption.age(shift.tick) < 1.0).map(caption => {
    event = caption.news.event
    size = xy(0.55 * F64(wording(event).char_count()), 1.15) * letter_size(event)
    center = caption.patch(shift.tick).center
    (center - size * 0.5, center + size * 0.5)
  })

  for i, (low, high) in boxes {
    expect low.x >= 0.0 and high.x <= 960.0 and low.y >= 28.0 and high.y <= 692.0
    for (other_low, other_high) in boxes[..i] {
      expect high.x <= other_low.x
        or other_high.x <= low.x
        or high.y <= other_low.y
        or other_high.y <= low.y
    }
  }
}

test "two shades who reach the gate a fifth of a second apart, or together, each have a caption" {
  gap = each(12, 0)
  var shift = quiet_shift(), shown = List<Caption>()
  for id, ticks in [10, 10 + gap] {
    shift.walkers[id] = Walker(:shade, bank.gate - xy(0.68 * F64(ticks) - 0.3, 0.0), [bank.gate])
  }

  for _ in 0..40 { checked_tick(edit shift, edit shown) }
  expect shown.map(it => (wording(it.news.event), it.news.tick))
    == [("Unsniffed", 10), ("Unsniffed", 10 + gap)]

  // The first is where it would be by itself, and the second is just above it.
  expect shown[0].origin.distance_to(xy(862.0, 342.0)) < 0.1
  expect shown[1].origin.x == shown[0].origin.x and 290.0 < shown[1].origin.y < 315.0
  for _ in 0..120 { checked_tick(edit shift, edit shown) }
  expect shown.is_empty()
}

type Across = Int where 0 <= it <= 960
type Down = Int where 0 <= it <= 740
type Jitter = Int where -40 <= it <= 40
type Gap = Int where 0 <= it <= 30

test "whatever happens at about one spot, even in a corner, each caption can be read" (
  x: Across,
  y: Down,
  happenings: [(Event, Jitter, Jitter, Gap); 10],
) {
  var shift = quiet_shift(), shown = List<Caption>()
  for (event, across, down, gap) in happenings {
    shift.announce(event, xy(F64(x + across), F64(y + down)))
    for _ in 0..gap { checked_tick(edit shift, edit shown) }
  }

  for _ in 0..90 { checked_tick(edit shift, edit shown) }
}

test "each caption can be read through a whole night that's left to itself" (seed: u8) {
  set_time_limit(120s)
  var shift = Shift(:heroes, seed), shown = List<Caption>()
  while not shift.is_over() { checked_tick(edit shift, edit shown) }
}
