// What a head does with its tick: choosing a target, straining for it, and using it.
import ./bank
import ./cravings { Target }
import ./dog { Aim }
import ./heads { Head }
import ./items { ItemKind }
import ./mind { Activity, Job }
import ./shift { Shift }
import ./strikes
import ./tally { Duty }
import ./targets
import ./teamwork
import ./tick_rules { sits_out }
import ./turn_rules

const meal_ticks = 100
const nap_ticks = 180
const beg_ticks = 60
const spot_ticks = 150
const pat_ticks = 60

// A finished order cheers a head by this many percent, and by more if it was sent to a favorite.
const praise_a_craving = 7

table praise(target: Target) -> Int {
  :spot(_, _) => 0
  :pat        => 12
  else        => 8
}

// A sulking head works at half speed, and strains this much harder after what it craves.
const sulky_strength = 1.4

fn effort(shift: Shift, head: Head, duty: Duty) -> Int {
  if shift.terms.is_skilled(head, duty) { 4 } else { 2 }
}

// An order outpulls any one craving, though not by much, except a sulking head's strongest.
table craving_strength(craving: Int) -> F64 {
  3    => 0.8
  2    => 0.55
  else => 0.3
}

// Anyone eats a cake. Gobble eats a bone too, unless he's been told to fetch it.
table eats(head: Head, kind: ItemKind, is_ordered: Bool) -> Bool {
  _       | :cake | _     => true
  :gobble | :bone | false => true
  _       | _     | _     => false
}

pub fn aim(shift: Shift, head: Head) -> Aim {
  // A head that's waking doesn't pull.
  claim if shift.mind(head).is_waking() { result.point is none }

  mind = shift.mind(head)
  job = mind.job else return Aim {}
  target = job.target
  if mind.pause_left > 0 or mind.is_waking() or is_in_mouth(shift, head, job) {
    return Aim { target }
  }

  Aim { target, point: targets.position(shift, target), strength: strength(shift, head, job) }
}

fn is_in_mouth(shift: Shift, head: Head, job: Job) -> Bool {
  job.target is :item(id) and shift.items.held_id(head) == id
}

fn strength(shift: Shift, head: Head, job: Job) -> F64 {
  if job.is_ordered {
    return if head == :twig and job.lure is :thing(_) | :ferry { 1.4 } else { 1.0 }
  }

  craving = cravings.craving(head, job.lure, shift.items.held_id(head) is not none)
  craving_strength(craving) * if shift.mind(head).mood.is_sulking() { sulky_strength } else { 1.0 }
}

pub fn take_turn(edit shift: Shift, head: Head) {
  claim turn_rules.hold(old shift, shift, head)
  claim turn_rules.moves_nothing(old shift, shift)

  // He stays sensible, and only finishing an order changes his mood.
  spec mind = (old shift).mind(head)
  claim if mind.makes_sense() { shift.mind(head).makes_sense() }
  claim turn_rules.is_cheered_only_by_finishing(old shift, shift, head)

  // The wait for an order runs down.
  claim if mind.pause_left > 0 {
    shift.mind(head).pause_left == mind.pause_left - 1 and shift.mind(head).job == mind.job
  }

  // A head that's waking does no work, and wakes no sooner for his turn.
  claim shift.mind(head).waking_left == mind.waking_left
  claim if mind.is_waking() {
    identical(shift, Shift { ..old shift, minds: shift.minds }) and sits_out(old shift, shift, head)
  }

  // An idle head goes for his favorite.
  spec is_choosing = mind.is_idle() and not mind.is_waking()
  claim if is_choosing { turn_rules.goes_for_his_favorite(old shift, shift, head) }
  claim if is_choosing { targets.has_chosen(old shift, shift, head) } by {
    targets.favorite_is_chosen(old shift, shift, head)
  }

  claim turn_rules.drops_an_order_he_refuses(old shift, shift, head)

  if shift.mind(head).pause_left > 0 {
    shift.mind(head).wait_a_tick()
    return
  }

  if shift.mind(head).is_waking() { return }
  if shift.mind(head).activity == :waking { shift.mind(head).activity = :reaching }
  if shift.mind(head).is_idle() and targets.favorite(shift, head) is some(choice) {
    shift.mind(head).indulge(choice.target, choice.lure)
  }

  job = copy shift.mind(head).job else return

  // The choice is settled here, and the rest of the turn only acts on it.
  prove if mind.is_idle() {
    not job.is_ordered
      and targets.is_favorite(old shift, head, job.target)
      and targets.lure(old shift, head, job.target) == job.lure
  }

  // An order ends without thanks if its target has gone, or has become one that he refuses.
  is_refused = job.is_ordered and targets.refuses(shift, head, job.target)
  if is_refused or targets.lure(shift, head, job.target) is none {
    shift.mind(head).stop()
  } else if is_at(shift, head, job) {
    use_target(edit shift, head, job)
  } else {
    shift.mind(head).activity = :reaching
  }
}

// A spot may be out in the river, so a head pulls toward it for a while whether it gets there or
// not. A mouthful's position is only where it would be dropped, which may be well away.
fn is_at(shift: Shift, head: Head, job: Job) -> Bool {
  job.target is :pat | :spot(_, _)
    or is_in_mouth(shift, head, job)
    or (targets.position(shift, job.target) is some(point) and shift.dog.touches(head, point))
}

fn use_target(edit shift: Shift, head: Head, job: Job) {
  proved require shift.mind(head).job == job
  proved require is_at(shift, head, job)
  proved require not shift.mind(head).is_waking()
  proved require targets.lure(shift, head, job.target) is not none
  proved require not (job.is_ordered and targets.refuses(shift, head, job.target))
  claim turn_rules.hold(old shift, shift, head)
  claim turn_rules.is_cheered_only_by_finishing(old shift, shift, head)

  // A head that wasn't sent stays on his job, unless he uses something up.
  claim if not job.is_ordered {
    if shift.mind(head).job is some(now) {
      now == Job { ..job, ticks: now.ticks }
    } else {
      shift.items.by_id.size == (old shift).items.by_id.size - 1
        and shift.items.held_id(head) is none
        and ((old shift).items.held_id(head) is not none
          or (job.target is :item(_) and job.ticks > 0))
    }
  }

  // Whatever he was doing before, he's now doing something that suits his target.
  spec mind = (old shift).mind(head)
  claim if mind.pause_left == 0
      and not mind.is_waking()
      and targets.lure(old shift, head, job.target) is not none {
    shift.mind(head).makes_sense()
  }

  match job.target {
    :item(id) => {
      seize(edit shift, head, job, id)

      // This is the only part of a turn that picks anything up.
      prove strikes.hold(old shift, shift)
    }
    :walker(id) if job.is_ordered => confront(edit shift, head, id)
    // The only walker that a head goes to unasked is Orpheus, for his lullaby.
    :walker(_) | :cushion => linger(edit shift, head, :napping, nap_ticks)
    :ferry => hand_back(edit shift, head)
    :dish => linger(edit shift, head, :begging, beg_ticks)
    :pat => linger(edit shift, head, :basking, pat_ticks)
    :spot(_, _) => linger(edit shift, head, :reaching, spot_ticks)
  }
}

// A head that was sent stays for a set time, and one that came by itself until it has a better
// idea.
fn linger(edit shift: Shift, head: Head, activity: Activity, ticks: Int) {
  spent = shift.mind(head).spend_tick(activity)
  if spent >= ticks and shift.mind(head).has_order() { finish(edit shift, head) }
}

fn seize(edit shift: Shift, head: Head, job: Job, id: Int) {
  shift.mind(head).activity = :reaching
  if not shift.items.pick_up(head, id) { return }
  item = copy shift.items.held(head) else return
  if not eats(head, item.kind, job.is_ordered) {
    if job.is_ordered { shift.mind(head).make_for_ferry() }
  } else if shift.mind(head).spend_tick(:eating) >= meal_ticks {
    _ = shift.items.use_up(head)
    if item.kind.is_throw {
      shift.settle(:fetch, none, item.position)
    } else {
      shift.announce(:eaten, item.position)
    }

    finish(edit shift, head)
  }
}

fn hand_back(edit shift: Shift, head: Head) {
  item = shift.items.use_up(head) else return linger(edit shift, head, :begging, beg_ticks)

  if item.kind.is_throw {
    shift.settle(:fetch, head, bank.ferry)
  } else {
    // Charon didn't throw the cake, but he won't say no to it.
    shift.announce(:eaten, bank.ferry)
  }

  finish(edit shift, head)
}

// This is the only part of a turn that touches a walker or another head.
fn confront(edit shift: Shift, head: Head, id: Int) {
  proved require teamwork.is_at(shift, head, id)
  proved require shift.walkers.get(id) is some(found)
    and not shift.terms.is_refused(head, found.role.duty)
  claim turn_rules.hold(old shift, shift, head)
  claim shift.mind(head).makes_sense()

  var walker = shift.walkers.get(id) else return
  duty = walker.role.duty

  // Nobody can bark with a full mouth.
  if duty == :bark { shift.items.drop(head) }
  _ = shift.mind(head).spend_tick(if duty == :bark { :barking } else { :sniffing })
  if Head.all.count(it => is_confronting(shift, it, id)) < walker.role.heads_needed { return }
  done = walker.confront(
    effort(shift, head, duty) / if shift.mind(head).mood.is_sulking() { 2 } else { 1 }
  )
  shift.walkers[id] = walker

  // Saying this here keeps the proof of the whole turn quick.
  prove teamwork.heracles_takes_two(old shift, shift)
  if done is none { return }

  helpers = helpers_of(shift, head, id)
  shift.settle(duty, head, walker.position, helpers: helpers)
  if walker.needs_attention() {
    shift.announce(:unmasked, walker.position)
    shift.unmasked = proof_only(shift.unmasked + [id])
  }

  prove every other in helpers { other != head and teamwork.charge(shift.mind(other)) == id }
  prove shift.tally.entries.last()?.helpers == helpers
  thank(edit shift, head, helpers)
}

// He sniffs or barks at this walker in the present tick. His activity can't tell that, since it's a
// tick out of date until he has had his turn.
fn is_confronting(shift: Shift, head: Head, id: Int) -> Bool {
  shift.mind(head).is_carrying_out(:walker(id))
    and shift.walkers.get(id) is some(walker)
    and shift.dog.touches(head, walker.position)
}

// The other heads who have spent a tick of their present order on this walker. That was on his
// present duty, since unmasking an impostor ends the order of everyone who sniffed him.
fn helpers_of(shift: Shift, finisher: Head, id: Int) -> List<Head> {
  // Heads bark at Heracles as one, so there a head has helped even if his first turn is to come.
  is_joint = targets.heads_needed(shift, :walker(id)) > 1
  Head.all.filter(head => {
    mind = shift.mind(head)
    has_worked = mind.is_carrying_out(:walker(id)) and mind.job is some(job) and job.ticks > 0
    head != finisher and (has_worked or (is_joint and is_confronting(shift, head, id)))
  })
}

fn thank(edit shift: Shift, finisher: Head, helpers: [Head]) {
  claim identical(shift, Shift { ..old shift, minds: shift.minds })
  claim every head: Head {
    (was, now) = ((old shift).mind(head), shift.mind(head))
    if head == finisher or helpers.has(head) {
      (if teamwork.charge(was) is not none { teamwork.is_thanked(was, now, head) })
        and now.waking_left == was.waking_left
        and now.mood.history == was.mood.history
    } else {
      identical(now, was)
    }
  }

  for head in Head.all {
    if head == finisher or helpers.has(head) { finish(edit shift, head) }
  }
}

fn finish(edit shift: Shift, head: Head) {
  edit mind = shift.mind(head)
  if mind.job is some(job) and job.is_ordered {
    mind.mood.cheer(praise(job.target) + praise_a_craving * cravings.craving(head, job.lure, false))
  }

  mind.stop()
}
