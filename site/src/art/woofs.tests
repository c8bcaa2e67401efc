import ../rules/bank
import ../rules/fixtures { quiet_shift, run_until }
import ../rules/walkers { Role, Walker }

// A shift in which these heads have all been barking at walker 0 for a moment.
fn barking_at(role: Role, start: Vector, heads: [Head]) -> Shift {
  var shift = quiet_shift(night: :heroes)
  shift.walkers[0] = Walker(role, start, [start + xy(-200.0, 0.0), bank.gate])
  shift.walkers[0].effort_left = 100_000
  for head in heads { expect shift.order(head, :walker(0)) }
  run_until(edit shift, it => heads.all(head => it.mind(head).activity == :barking))
  expect not shift.is_over()
  shift
}

test "a WOOF that's in nobody's way rises from its own head, as a Z does" {
  var shift = quiet_shift()
  shift.mind(:gobble).activity = :barking
  expect origins(shift) == Head.all.map(head => shift.dog.position(head))
}

type Across = Int where 500 <= it <= 760
type Down = Int where 100 <= it <= 640

test "wherever heads bark together, their WOOFs are clear of each other and of every badge" (
  x: Across,
  y: Down,
  left_out: Head?,
  bystanders: [(Across, Down); 3],
) {
  barkers = Head.all.filter(head => head != left_out)
  var shift = barking_at(:heracles, xy(F64(x), F64(y)), barkers)
  var badges = [shift.walkers[0].position - xy(0.0, 84.0)].list()
  for i, (across, down) in bystanders {
    shift.walkers[i + 1] = Walker(:shade, xy(F64(across), F64(down)), [bank.gate])
    badges.push(xy(F64(across), F64(down) - 60.0))
  }

  // The word is up to 82 by 20 at its full size, and a badge's ring is 37 across.
  for tenths in 0..10 {
    rise = F64(tenths) / 10.0
    half = xy(41.0, 10.0) * (1.0 + 0.5 * rise)
    words = barkers.map(head => {
      origins(shift)[Int(head)] + xy(26.0 + 12.0 * rise, -36.0 - 30.0 * rise)
    })

    for i, word in words {
      expect 28.0 <= word.y - half.y and word.x + half.x <= 960.0
      for other in words[..i] {
        expect (word.x - other.x).abs() >= 2.0 * half.x or (word.y - other.y).abs() >= 2.0 * half.y
      }

      for badge in badges {
        expect (word.x - badge.x).abs() >= half.x + 18.5
          or (word.y - badge.y).abs() >= half.y + 18.5
      }
    }
  }
}
