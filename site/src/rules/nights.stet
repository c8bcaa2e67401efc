// The three shifts that can be worked, and the timetable that a seed gives each.
import random { Rng }
import ./bank { ticks_a_second }
import ./items { Item, ItemKind }
import ./vector { Vector }
import ./walkers { Role, Walker }

pub table Night | title: Str        | seconds: Int | blurb: Str {
  first         | "First Night"     | 75           | "A quiet crossing, and a few robbers."
  plague        | "Plague Season"   | 90           | "Full boats, and not everyone aboard is dead."
  heroes        | "Night of Heroes" | 105          | "Orpheus brings a lullaby. Heracles takes several heads."
}

// Nothing new comes up so late that there's no time to deal with it.
const closing_seconds = 12

pub type Entrance = walker(Walker) | item(Item)
pub data Cue { tick: Int, entrance: Entrance }

data Cast { shades: Int, impostors: Int, sneaks: List<Role>, throws: List<ItemKind>, cakes: Int }

fn Night.cast(self) -> Cast {
  match self {
    :first => Cast {
      shades: 7,
      impostors: 0,
      sneaks: [:robber, :robber, :robber],
      throws: [:stick, :sandal, :stick, :bone, :skull],
      cakes: 2,
    }
    :plague => Cast {
      shades: 17,
      impostors: 4,
      sneaks: [:robber, :psyche, :sisyphus, :robber, :psyche, :sisyphus, :robber],
      throws: [:stick, :skull, :bone, :oar, :sandal, :stick, :bone, :skull, :sandal, :oar, :bone],
      cakes: 3,
    }
    :heroes => Cast {
      shades: 21,
      impostors: 6,
      sneaks: twice([:orpheus, :sisyphus, :psyche, :robber, :heracles, :robber]),
      throws: twice([:oar, :bone, :stick, :skull, :sandal, :bone, :skull, :stick]),
      cakes: 3,
    }
  }
}

fn twice<T: Copy>(list: List<T>) -> List<T> { list + list }

pub fn Night.ticks(self) -> Int { @seconds * ticks_a_second }

// Everything that will turn up, in order.
pub fn Night.timetable(self, seed: Int) -> List<Cue> {
  claim every cue in result { cue.tick <= @ticks() - 11 * ticks_a_second }

  var rng = random.new(seed)
  cast = @cast()
  var passengers = List.filled(cast.shades, Role.shade) + List.filled(cast.impostors, Role.impostor)
  rng.shuffle(edit passengers)

  arrivals = passengers.map(role => arrival(edit rng, role))
  throws = cast.throws.map(kind => throw(edit rng, kind))
  cakes = List.filled_by(cast.cakes, _ => offering(edit rng))
  sneaks = cast.sneaks.map(role => sneak(edit rng, role))
  cues = @spread(edit rng, arrivals, 1)
    + @spread(edit rng, throws, 6)
    + @spread(edit rng, cakes, 12)
    + @spread(edit rng, sneaks, 15)
  (cues + cues.filter_map(cue => bribe(cue))).sorted_by(cue => cue.tick)
}

// Spaces entrances roughly evenly, from `first_second` until closing time.
fn Night.spread(self, edit rng: Rng, entrances: [Entrance], first_second: Int) -> List<Cue> {
  proved require 0 <= first_second <= 15
  claim every cue in result { cue.tick <= (@seconds - closing_seconds) * ticks_a_second }

  start = first_second * ticks_a_second
  gap = 2 * ((@seconds - closing_seconds) * ticks_a_second - start) / (2 * entrances.size - 1)
  var cues = List<Cue>()
  for i, entrance in entrances {
    delay = if i == 0 { 0 } else { rng.below(gap / 2) }
    cues.push(Cue { tick: start + i * gap + delay, entrance })
  }

  cues
}

fn somewhere(edit rng: Rng, left: Int, right: Int, top: Int, bottom: Int) -> Vector {
  Vector { x: F64(rng.between(left, right)), y: F64(rng.between(top, bottom)) }
}

fn arrival(edit rng: Rng, role: Role) -> Entrance {
  :walker(Walker(role, bank.jetty, [somewhere(edit rng, 460, 600, 310, 500), bank.gate]))
}

fn throw(edit rng: Rng, kind: ItemKind) -> Entrance {
  :item(Item { kind, thrown_from: bank.ferry, position: somewhere(edit rng, 400, 790, 90, 640) })
}

// Mourners drop cakes down from the world above.
fn offering(edit rng: Rng) -> Entrance {
  position = somewhere(edit rng, 300, 760, 100, 200)
  :item(Item { kind: :cake, thrown_from: Vector { x: position.x, y: -40.0 }, position })
}

// A sneak keeps to the top or the bottom of the bank for as long as possible.
fn sneak(edit rng: Rng, role: Role) -> Entrance {
  is_high = rng.chance(0.5)
  edge = Vector { x: F64(rng.between(250, 360)), y: if is_high { 0.0 } else { bank.height + 20.0 } }
  top = if is_high { 120 } else { 570 }
  route = [
    somewhere(edit rng, 380, 460, top, top + 60),
    somewhere(edit rng, 660, 740, top, top + 60),
  ]

  // Sisyphus is the only one who's trying to get out.
  if role == :sisyphus {
    return :walker(Walker(role, bank.gate, route.reversed() + [bank.jetty]))
  }

  :walker(Walker(role, edge, route + [bank.gate]))
}

// As she comes in, Psyche lobs a honey cake to the far side of the bank.
fn bribe(cue: Cue) -> Cue? {
  :walker(walker) = cue.entrance else return none
  if walker.role != :psyche { return none }
  position = Vector { x: 330.0, y: if walker.position.y < bank.gate.y { 630.0 } else { 100.0 } }
  cake = Item { kind: :cake, thrown_from: walker.position, position }
  Cue { tick: cue.tick + 30, entrance: :item(cake) }
}
