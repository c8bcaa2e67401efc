// The best share of duties done on each night, which the browser keeps.
import json { Json }
import storage
import ./rules/mood { Percent }
import ./rules/nights { Night }

// The keys are the nights' names.
data Records { best: Map<Text, Percent> = Map() }
Records is Json

live saved = storage.slot("records", Records {})

pub fn best(night: Night) -> Int? { try @saved.value.best.get(night.name) }

pub fn note(night: Night, percent: Percent) {
  @saved.change(it => it.best[night.name] = max(percent, it.best.get(night.name) else 0))
}
