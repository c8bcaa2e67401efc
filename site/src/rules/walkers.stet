// Everyone who crosses the bank on foot: the arrivals to be sniffed, and the sneaks.
import ./tally { Duty }
import ./vector { Vector }

// Speed is in units a tick. A head usually puts in 2 of `effort` a tick, which counts only while
// `heads_needed` are at it together. An impostor passes for a shade until he's been sniffed, and is
// a gatecrasher from then on.
pub table Role | title: Str      | duty: Duty | speed: F64 | effort: Int | heads_needed: Int {
  shade        | "a shade"       | :sniff     | 0.68       | 170         | 1
  impostor     | "a shade"       | :sniff     | 0.68       | 170         | 1
  gatecrasher  | "a gatecrasher" | :bark      | 1.0        | 150         | 1
  robber       | "a tomb robber" | :bark      | 0.95       | 150         | 1
  psyche       | "Psyche"        | :bark      | 0.85       | 150         | 1
  orpheus      | "Orpheus"       | :bark      | 0.7        | 220         | 1
  sisyphus     | "Sisyphus"      | :bark      | 1.15       | 150         | 1
  heracles     | "Heracles"      | :bark      | 0.8        | 1100        | 2
}

// A walker stays frozen for this long after a head has left off.
const fright_ticks = 10

pub data Walker {
  role: Role,
  came_from: Vector,
  position: Vector,
  // The points that are still to be walked to. A walker with none left has gone.
  route: List<Vector>,
  effort_left: Int,
  frozen_ticks: Int = 0,
  walked: F64 = 0.0,
}

pub fn Walker.new(role: Role, came_from: Vector, route: [Vector]) -> Walker {
  Walker { role, came_from, position: came_from, route, effort_left: role.effort }
}

pub fn Walker.needs_attention(self) -> Bool { @effort_left > 0 }

pub fn Walker.has_gone(self) -> Bool { @route.is_empty() }

// How long is left in which to deal with this walker.
pub fn Walker.ticks_left(self) -> Int {
  var distance = 0.0, from = @position
  for point in @route {
    distance += from.distance_to(point)
    from = point
  }

  (distance / @role.speed).to_int_clamped()
}

pub fn Walker.advance(edit self) {
  if @frozen_ticks > 0 {
    @frozen_ticks -= 1
    return
  }

  next = @route.first() else return
  pace = if @needs_attention() { @role.speed } else if @role == :shade { 1.8 } else { 3.6 }
  if @position.distance_to(next) <= pace { _ = @route.remove(0) }
  @position += (next - @position).limited_to(pace)
  @walked += pace
}

// Sniffs or barks for a tick. Returns the duty, if this is the tick that completes it.
pub fn Walker.confront(edit self, effort: Int) -> Duty? {
  // However many heads join in, a duty is done only once.
  claim (result is not none) == (0 < old @effort_left <= effort)
  claim if result is some(duty) {
    duty == old @role.duty and (not @needs_attention() or @role.duty != duty)
  }

  // Sniffing an impostor, and nothing else, leaves a sneak to be turned back.
  spec is_unmasking = old @role == :impostor and 0 < old @effort_left <= effort
  claim @role == if is_unmasking { :gatecrasher } else { old @role }
  claim @needs_attention() == (is_unmasking or (result is none and old @needs_attention()))

  if not @needs_attention() { return none }

  // Heracles stops for nobody.
  if @role != :heracles { @frozen_ticks = fright_ticks }
  if effort < @effort_left {
    @effort_left -= effort
    return none
  }

  duty = @role.duty
  @effort_left = 0
  if @role == :impostor {
    @role = :gatecrasher
    @effort_left = @role.effort
  } else if duty == :bark {
    @route = [@came_from]
  }

  duty
}
