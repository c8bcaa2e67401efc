// What each head wants when nobody is telling it what to do.
import ./heads { Head }
import ./items { ItemKind }

// Something that a head can be after. An item or a walker is given by its id.
pub type Target = item(Int) | walker(Int) | ferry | dish | cushion | pat | spot(x: Int, y: Int)

// What a target is, as far as a dog cares.
pub type Lure = thing(ItemKind) | ferry | dish | cushion | lullaby | work

// How badly a head wants something, where 0 is not at all.
pub table craving(head: Head, lure: Lure, is_mouth_full: Bool) -> Int {
  :gobble | :thing(:cake)  | _     => 3
  :gobble | :thing(:bone)  | _     => 2
  :gobble | :dish          | _     => 1
  :twig   | :thing(:stick) | false => 3
  :twig   | :thing(:oar)   | false => 2
  :twig   | :ferry         | true  => 3
  :twig   | :ferry         | false => 1
  :doze   | :lullaby       | _     => 3
  :doze   | :cushion       | _     => 1
  _       | _              | _     => 0
}

// No two heads crave the same thing.
claim every lure: Lure {
  every is_mouth_full: Bool {
    Head.all.count(head => craving(head, lure, is_mouth_full) > 0) <= 1
  }
}

// Each head's tastes, in the order that README.md gives them.
claim every is_mouth_full: Bool {
  craving(:gobble, :thing(:cake), is_mouth_full)
      > craving(:gobble, :thing(:bone), is_mouth_full)
      > craving(:gobble, :dish, is_mouth_full)
      > 0
    and craving(:doze, :lullaby, is_mouth_full) > craving(:doze, :cushion, is_mouth_full) > 0
}

claim craving(:twig, :thing(:stick), false)
  > craving(:twig, :thing(:oar), false)
  > craving(:twig, :ferry, false)
  > 0

// With a mouthful, all that Twig wants is to hand it back.
claim every lure: Lure { (craving(:twig, lure, true) > 0) == (lure == :ferry) }

// Some duties are nobody's craving.
claim every head: Head {
  every lure: Lure {
    if lure is :work | :thing(:sandal) | :thing(:skull) {
      craving(head, lure, false) == 0 and craving(head, lure, true) == 0
    }
  }
}

pub data Choice { target: Target, lure: Lure, distance: Int }

// What an idle head goes for: whatever it craves most, and the nearest if there are several.
pub fn favorite(head: Head, choices: [Choice], is_mouth_full: Bool) -> Choice? {
  claim (result is none) == choices.all(choice => craving(head, choice.lure, is_mouth_full) == 0)
  claim if result is some(picked) {
    choices.has(picked) and every other in choices {
      wanted = craving(head, picked.lure, is_mouth_full)
      rival = craving(head, other.lure, is_mouth_full)
      wanted > rival or (wanted == rival and picked.distance <= other.distance)
    }
  }

  // No head volunteers to sniff or to bark.
  claim if result is some(picked) { picked.lure != :work }

  craved = choices.filter(choice => craving(head, choice.lure, is_mouth_full) > 0)
  craved.min_by(choice => (-craving(head, choice.lure, is_mouth_full), choice.distance))
}
