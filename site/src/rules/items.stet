// The things that a head can pick up, and which head has which.
import ./bank { ticks_a_second }
import ./heads { Head }
import ./ledger
import ./vector { Vector }

pub const flight_ticks = 70

// The underworld swallows whatever has lain on the ground for this long.
pub const ground_ticks = 15 * ticks_a_second

// A throw is something that the ferryman has thrown, and wants back.
pub table ItemKind | title: Str   | is_throw: Bool {
  stick            | "stick"      | true
  oar              | "oar"        | true
  bone             | "bone"       | true
  sandal           | "sandal"     | true
  skull            | "skull"      | true
  cake             | "honey cake" | false
}

pub data Item {
  kind: ItemKind,
  thrown_from: Vector,
  // While it's in the air, this is where it will land.
  position: Vector,
  flight_left: Int = flight_ticks,
  ground_left: Int = ground_ticks,
}

// A mouth has room for one id, so no head can hold two things.
pub type Items {
  pub readonly by_id: Map<Int, Item> = Map(),
  mouths: [Int?; 3] = [none, none, none],
  next_id: Int = 0,
}
  claim every id, _ in @by_id { id < @next_id }
  // What a head holds exists, and is in no other mouth.
  claim every head: Head {
    if @mouths[Int(head)] is some(id) { @by_id.has(id) }
  }
  claim every first: Head {
    every second: Head {
      first == second or @mouths[Int(first)] is none or @mouths[Int(first)] != @mouths[Int(second)]
    }
  }

pub fn Items.new() -> Items { Items {} }

pub fn Items.held_id(self, head: Head) -> Int? { @mouths[Int(head)] }

pub fn Items.held(self, head: Head) -> Item? { @by_id.get(try @held_id(head)) }

pub fn Items.held_throw(self, head: Head) -> Item? {
  item = try @held(head)
  if item.kind.is_throw { item } else { none }
}

pub fn Items.holder(self, id: Int) -> Head? {
  claim every head: Head { (result == head) == (@held_id(head) == id) }

  Head.all.first_where(head => @held_id(head) == id)
}

// Whether this exists, and isn't in some other head's mouth.
pub fn Items.is_open_to(self, head: Head, id: Int) -> Bool {
  @by_id.has(id) and (@holder(id) else head) == head
}

pub fn Items.add(edit self, item: Item) {
  @by_id[@next_id] = item
  @next_id += 1
}

// Taking one thing lets go of the last. Returns false if it can't be had.
pub fn Items.pick_up(edit self, head: Head, id: Int) -> Bool {
  spec has_landed = old @by_id.get(id) is some(item) and item.flight_left <= 0
  spec is_taken = any other: Head { other != head and old @held_id(other) == id }
  claim result == (has_landed and not is_taken)
  claim @held_id(head) == if result { some(id) } else { old @held_id(head) }
  claim every other: Head { other == head or @held_id(other) == old @held_id(other) }

  // Whatever it let go of is still there to be fetched.
  claim identical(@by_id, old @by_id)

  item = @by_id.get(id) else return false
  if item.flight_left > 0 or not @is_open_to(head, id) { return false }
  @mouths[Int(head)] = id
  true
}

pub fn Items.drop(edit self, head: Head) { @mouths[Int(head)] = none }

// Takes what a head holds out of the world, for it to be eaten or handed back.
pub fn Items.use_up(edit self, head: Head) -> Item? {
  claim @held_id(head) is none
  claim (result is none) == (old @held_id(head) is none)
  claim identical(result, old @held(head))
  claim every id: Int {
    @by_id.has(id) == (old @by_id.has(id) and old @held_id(head) != id)
  }

  id = try @mouths[Int(head)]
  @mouths[Int(head)] = none
  @by_id.swap_remove(id)
}

// Takes one tick, given where each mouth is. Returns whatever sank into the ground.
pub fn Items.advance(edit self, mouth_positions: [Vector]) -> List<Item> {
  claim @mouths == old @mouths
  claim @by_id.values().count(ledger.is_throw) + result.count(ledger.is_throw)
    == old @by_id.values().count(ledger.is_throw)
  claim every id, item in @by_id { old @by_id.get(id)?.kind == item.kind }

  var sunk = List<Item>()
  for id in @by_id.keys() {
    var item = @by_id.get(id) else continue
    holder = @holder(id)
    item.age(holder.map(head => mouth_positions[Int(head)]))
    if holder is none and item.ground_left <= 0 {
      _ = @by_id.swap_remove(id)
      sunk.push(item)
    } else {
      @by_id[id] = item
    }
  }

  sunk
}

fn Item.age(edit self, carried_to: Vector?) {
  if carried_to is some(position) {
    @position = position
  } else if @flight_left > 0 {
    @flight_left -= 1
  } else {
    @ground_left -= 1
  }
}
