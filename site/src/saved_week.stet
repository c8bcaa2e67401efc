// The week that the browser keeps, which every tab shares. One that can't be read counts as none.
import storage
import ./rules/week { Week, seeds }

const no_week: Week? = none

live saved = storage.slot("week", no_week)
pub live current = @saved.value

pub fn start_afresh() { @saved.set(Week(Random.below(seeds))) }

// Returns false, and saves nothing, if another tab has changed the week meanwhile.
pub fn update(was: Week, now: Week) -> Bool {
  @saved.change((edit it) => {
    if it != was { return false }
    it = now
    true
  })
}
