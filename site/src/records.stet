// The best share of duties done in each single shift, and the best week, which the browser keeps.
import json { Json }
import storage
import ./rules/mood { Percent }
import ./rules/nights { Night }
import ./rules/week { Standing }

// The keys are the nights' names.
data Records { best: Map<Text, Percent> = Map() }
Records is Json

live saved = storage.slot("records", Records {})

pub fn best(night: Night) -> Int? { try @saved.value.best.get(night.name) }

pub fn note(night: Night, percent: Percent) {
  @saved.change(it => it.best[night.name] = max(percent, it.best.get(night.name) else 0))
}

const no_standing: Standing? = none

// This has a slot of its own, so that a week never writes to the shifts' bests.
live saved_standing = storage.slot("best_week", no_standing)
pub live best_week = @saved_standing.value

pub fn note_week(standing: Standing) {
  @saved_standing.change((edit best) => best = max(standing, best else standing))
}
