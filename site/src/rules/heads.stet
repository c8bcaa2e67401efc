import json { Json }

// The three heads, in the order that they stand in when their necks aren't crossed.
pub table Head | title: Str | nature: Str {
  gobble       | "Gobble"   | "The greedy one"
  twig         | "Twig"     | "Lives for sticks"
  doze         | "Doze"     | "The sleepy one"
}

pub Head is Json
