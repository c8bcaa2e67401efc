// What the page says about a shift while it's going on.
import ./rules/cravings { Target }
import ./rules/heads { Head }
import ./rules/mind { Job }
import ./rules/shift { Shift }
import ./rules/targets

// With this many crossings, it's worth stopping work to undo them.
pub const bad_tangle = 4

pub fn status(shift: Shift, head: Head) -> Text {
  if shift.is_unbraiding { return "Unbraiding" }
  job = shift.mind(head).job else return "Waiting for an order"
  name = name_of(shift, job.target)
  match shift.mind(head).activity {
    :sniffing => "Sniffing {name}"
    :barking if needs_help(shift, job.target) => "Barking at {name}, and needs help"
    :barking => "Barking at {name}"
    :eating => "Eating {name}"
    :napping => "Napping"
    :waking => "Waking up"
    :begging => if job.target == :dish { "Licking the dish" } else { "Begging Charon for a throw" }
    :basking => "Being patted"
    :resting | :reaching => errand(shift, head, job)
  }
}

fn needs_help(shift: Shift, target: Target) -> Bool {
  barkers = shift.minds.count(mind => mind.activity == :barking and mind.job?.target == target)
  barkers < targets.heads_needed(shift, target)
}

fn errand(shift: Shift, head: Head, job: Job) -> Text {
  if job.target == :ferry and shift.items.held_throw(head) is some(item) {
    return "Taking the {item.kind.title} back"
  }

  "{if job.is_ordered { "Sent to" } else { "Craving" }} {name_of(shift, job.target)}"
}

fn name_of(shift: Shift, target: Target) -> Text {
  match target {
    :item(id) => "the {shift.items.by_id.get(id)?.kind.title else "leftovers"}"
    :walker(id) => shift.walkers.get(id)?.role.title else "the gate"
    :ferry => "the ferry"
    :dish => "the dish"
    :cushion => "the cushion"
    :pat => "be patted"
    :spot(_, _) => "a spot"
  }
}

// The one thing that a new player most needs to hear just now.
pub fn advice(shift: Shift) -> Text {
  if shift.is_over() { return "There goes the bell. The shift is over." }
  if shift.news.last_where(news => news.event is :refused(_))?.event is some(:refused(head)) {
    return "{head.title} is on strike, and won’t {refused_work(head)}."
  }

  about_the_dog(shift) else about_the_bank(shift)
}

pub table refused_work(head: Head) -> Str {
  :gobble => "sniff"
  :twig   => "pick up a throw"
  :doze   => "bark"
}

fn about_the_dog(shift: Shift) -> Text? {
  if shift.is_unbraiding {
    return "The crossings come out newest first. Any order stops that."
  }

  if shift.dog.necks.braid.crossings.size >= bad_tangle {
    remedy = if shift.can_afford_unbraiding() {
      "Unbraid them!"
    } else {
      "Earn an obol for Unbraid."
    }

    return "The braid has eaten up their necks. {remedy}"
  }

  for head in Head.all {
    // This goes by what he craves with a mouthful, since his target is a tick behind his mouth.
    is_keeping = shift.mind(head).is_idle() and cravings.craving(head, :ferry, true) == 0
    if is_keeping and shift.items.held_throw(head) is some(item) {
      return "{head.title} still has the {item.kind.title}. Send him to the ferry with it."
    }
  }

  sulker = try Head.all.first_where(head => shift.mind(head).mood.is_sulking())
  "{sulker.title} is sulking, so he sniffs and barks at half speed. Give him a pat or a treat."
}

fn about_the_bank(shift: Shift) -> Str {
  strikers = shift.terms.strikers
  waiting = shift.walkers.values().filter(walker => walker.needs_attention())
  has_throw = shift.items.by_id.any((id, it) => it.kind.is_throw and shift.items.holder(id) is none)
  if waiting.any(walker => walker.role == :heracles) {
    "Heracles stops for nobody. Set more than one head on him."
  } else if waiting.any(walker => walker.role.duty == :bark) {
    if strikers.has(:doze) { return "A sneak! Send Gobble or Twig to bark." }
    "A sneak! Send a head to bark. Doze barks best."
  } else if has_throw {
    if strikers.has(:twig) {
      return "Charon wants that back. Send Gobble or Doze to fetch it."
    }

    "Charon wants that back. Twig pulls hardest, but only goes for wood by himself."
  } else if not waiting.is_empty() {
    if strikers.has(:gobble) {
      return "Drag Twig or Doze to a shade, to sniff it before it gets to the gate."
    }

    "Drag a head to a shade, to sniff it before it gets to the gate. Gobble has the best nose."
  } else {
    "All is quiet, so it’s a good time for a pat or a treat."
  }
}
