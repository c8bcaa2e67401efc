// One shift at the gate: everything that's on the bank, and how a tick moves it on.
import ./bank { ticks_a_second }
import ./braid { is_a_pass_each, only_undoing_restores }
import ./cravings { Target }
import ./dog { Dog }
import ./heads { Head }
import ./items { Items }
import ./ledger
import ./mind { Mind }
import ./mood
import ./nights { Cue, Night }
import ./strikes
import ./tally { Duty, Tally }
import ./targets
import ./teamwork
import ./terms { Terms, peace_price }
import ./vector { Vector, polar }
import ./walkers { Walker }
import ./work

pub type Event =
  | done(Duty)
  | missed(Duty)
  | unmasked
  | thrown
  | eaten
  | crossed
  | uncrossed
  | refused(Head)
  | appeased(Head)

// Something that has just happened, for the page to show and to play a sound for.
pub data News { event: Event, position: Vector, tick: Int }

const news_ticks = 2 * ticks_a_second

pub data Shift {
  night: Night,
  timetable: List<Cue>,
  terms: Terms = Terms {},
  next_cue: Int = 0,
  tick: Int = 0,
  dog: Dog = Dog {},
  minds: [Mind; 3] = [Mind(), Mind(), Mind()],
  is_unbraiding: Bool = false,
  // How many crossings Unbraid has taken out.
  unbraided: Int = 0,
  spent_on_peace: u32 = 0,
  items: Items = Items(),
  walkers: Map<Int, Walker> = Map(),
  tally: Tally = Tally {},
  news: List<News> = [],
  // The ids of the impostors who have been sniffed, which only the ledger's proofs need.
  unmasked: ProofOnly<List<Int>> = proof_only([]),
}

pub fn Shift.new(night: Night, seed: Int) -> Shift {
  claim ledger.is_in_order(result)

  Shift { night, timetable: night.timetable(seed) }
}

pub fn Shift.is_over(self) -> Bool { @tick >= @night.ticks() }

pub fn Shift.seconds(self) -> F64 { F64(@tick) / F64(ticks_a_second) }

pub fn Shift.seconds_left(self) -> Int { (@night.ticks() - @tick).ceil_div(ticks_a_second) }

pub fn Shift.mind(self, head: Head) -> edit Mind { @minds[Int(head)] }

// Each duty pays an obol, and Unbraid costs one a crossing. A single shift has no purse.
pub fn Shift.purse(self) -> Int? {
  (try @terms.opening_purse) + @tally.all_done() - @unbraided - @spent_on_peace
}

pub fn Shift.can_afford_unbraiding(self) -> Bool {
  if @purse() is some(obols) { obols > 0 } else { true }
}

// The purse isn't below zero, and has an obol for the crossing that Unbraid is working on.
pub spec fn Shift.is_solvent(self) -> Bool {
  @unbraided >= 0
    and if @terms.opening_purse is some(opening) {
      opening + @tally.all_done() - @unbraided - @spent_on_peace >= Int(@is_unbraiding)
    }
}

pub fn Shift.most_neglected(self) -> List<Head> {
  claim every head: Head {
    result.has(head)
      == every other: Head { @mind(head).mood.average() <= @mind(other).mood.average() }
  }

  mood.most_neglected([
    @minds[0].mood.average(),
    @minds[1].mood.average(),
    @minds[2].mood.average(),
  ])
}

// Gives a head a target. Returns false if that has gone, is in another head's mouth, or he refuses
// it.
pub fn Shift.order(edit self, head: Head, target: Target) -> Bool {
  // An order changes only what the heads mean to do, so it leaves the necks and their record alone.
  claim identical(self, Shift {
    ..old self,
    minds: @minds,
    is_unbraiding: @is_unbraiding,
    news: @news,
  })

  // A refusal is news, and changes nothing else.
  spec is_refused = targets.refuses(old self, head, target)
  claim is_refused or identical(@news, old @news)
  claim result
    == (not old @is_over() and targets.lure(old self, head, target) is not none and not is_refused)
  claim if result {
    @mind(head).has_order() and @mind(head).job?.target == target and not @is_unbraiding
  } else {
    identical(self, Shift { ..old self, news: @news })
  }

  claim every other: Head { other == head or identical(@mind(other), old @mind(other)) }

  // It starts the wait if it breaks a nap, and otherwise leaves the wait as it was.
  spec mind = old @mind(head)
  spec breaks_nap =
    mind.activity == :napping and not (target == :cushion and mind.job?.target == target)
  claim @mind(head).waking_left == if result and breaks_nap { 30 } else { mind.waking_left }

  if @is_over() { return false }
  lure = targets.lure(self, head, target) else return false
  if targets.refuses(self, head, target) {
    @news.retain(news => news.event != :refused(head))
    @announce(:refused(head), @dog.position(head))
    return false
  }

  @is_unbraiding = false
  @mind(head).obey(target, lure)
  true
}

// Takes all three heads off their jobs, until the braid is out, the purse is empty or there's a new
// order.
pub fn Shift.start_unbraiding(edit self) {
  claim identical(self, Shift { ..old self, minds: @minds, is_unbraiding: @is_unbraiding })

  spec starts = not old @is_over()
    and not old @dog.necks.braid.crossings.is_empty()
    and old @can_afford_unbraiding()
  claim if starts { @is_unbraiding } else { identical(self, old self) }
  claim if starts {
    every head: Head {
      mind = old @mind(head)
      @mind(head).job is none
        and @mind(head).waking_left == if mind.activity == :napping { 30 } else { mind.waking_left }
    }
  }

  if @is_over() or @dog.necks.braid.crossings.is_empty() or not @can_afford_unbraiding() { return }
  @is_unbraiding = true
  for edit mind in @minds { mind.call_off() }
}

pub fn Shift.can_make_peace(self, head: Head) -> Bool {
  not @is_over() and @terms.strikers.has(head) and @purse() is some(obols) and obols >= peace_price
}

// Ends a head's strike for the rest of the night. Returns false if it can't be bought.
pub fn Shift.make_peace(edit self, head: Head) -> Bool {
  // It's sold to a striker, before the bell, for 25 obols. No other head's strike ends.
  spec obols = (old @purse()) else 0
  claim result == (old @terms.strikers.has(head) and not old @is_over() and obols >= 25)
  claim if result { @purse() == obols - 25 } else { identical(self, old self) }
  claim every other: Head {
    @terms.strikers.has(other)
      == (old @terms.strikers.has(other) and not (result and other == head))
  }

  // It isn't an order, so it leaves every head's job, mood, nap and mouth alone.
  claim identical(self, Shift {
    ..old self,
    terms: Terms { ..old @terms, strikers: @terms.strikers },
    spent_on_peace: @spent_on_peace,
    is_unbraiding: @is_unbraiding,
    news: @news,
  })

  // Unbraid stops only if the offering took the last obol.
  claim @is_unbraiding == (old @is_unbraiding and not (result and obols == 25))

  if not @can_make_peace(head) { return false }
  @spent_on_peace += peace_price
  @terms.strikers.retain(striker => striker != head)
  if not @can_afford_unbraiding() { @is_unbraiding = false }
  @news.retain(news => news.event != :refused(head))
  @announce(:appeased(head), @dog.position(head))
  true
}

pub fn Shift.advance(edit self) {
  spec record = old @dog.necks.braid.crossings
  claim if old @is_over() { identical(self, old self) }
  claim identical(@timetable, old @timetable) and @night == old @night
  claim identical(@terms, old @terms)

  // The record of crossings changes only as heads pass each other.
  claim only_undoing_restores(old @dog.necks.braid, @dog.necks.braid)
  claim if not old @is_over() and not old @is_unbraiding {
    is_a_pass_each(old @dog.necks.braid, @dog.necks.braid)
  }

  // Two heads who keep their targets never flicker between crossed and uncrossed.
  claim if not old @is_over() and not old @is_unbraiding {
    dog.does_not_flicker(old @dog, @dog)
      and every head: Head { @dog.settling.targets[Int(head)] == @mind(head).job?.target }
  }

  // Unbraiding makes no crossing, and takes out only the newest.
  claim if old @is_unbraiding and @dog.necks.braid.crossings != record {
    @dog.necks.braid.crossings == record[..record.size - 1]
  }

  // It never gets stuck, and it goes on until the last crossing is out or the purse is empty.
  claim if old @is_unbraiding and not old @is_over() {
    @is_unbraiding == (not @dog.necks.braid.crossings.is_empty() and @can_afford_unbraiding())
      and (record.is_empty() or dog.is_less_tangled(old @dog.necks, @dog.necks))
  }

  // Each crossing that Unbraid takes out is charged for, and no other is.
  claim @unbraided
    == old @unbraided
      + if old @is_unbraiding { record.size - @dog.necks.braid.crossings.size } else { 0 }

  // It never takes more than the purse holds.
  claim if old @is_solvent() { @is_solvent() } by { tally.done_stays_done(old @tally, @tally) }

  // A tick takes just one off each wait, whatever else happens in it.
  claim if not old @is_over() {
    @tick == old @tick + 1 and every head: Head {
      @mind(head).waking_left == max(old @mind(head).waking_left - 1, 0)
    }
  }

  // Until the wait is over, a head neither works nor pulls, and keeps his order for later.
  claim every head: Head {
    if old @mind(head).is_waking() { sits_out(old self, self, head) }
  }

  claim before Dog.advance(_, aims) {
    every head: Head {
      if old @mind(head).is_waking() { aims[Int(head)].point is none }
    }
  }

  // Every idle head is asked, and one that's waiting for an order gets a tick nearer to that.
  claim if not old @is_over() and not old @is_unbraiding {
    every head: Head { has_had_turn(old self, self, head) }
  }

  claim every head: Head {
    if old @mind(head).makes_sense() { @mind(head).makes_sense() }
  }

  // Only finishing an order lifts a mood, and each mood is read once a second for the report.
  claim if not old @is_over() {
    every head: Head { has_mood_moved_on(old @mind(head), @mind(head), @tick) }
  }

  // Each duty is tallied once.
  claim if ledger.is_in_order(old self) { ledger.is_in_order(self) }
  claim @tally.extends(old @tally)

  claim strikes.hold(old self, self)

  // One head alone never wears Heracles down.
  claim if ledger.knows_who_is_who(old self) { teamwork.heracles_takes_two(old self, self) }

  // Everything that's due by now has come in.
  claim if not old @is_over() and @timetable.get(@next_cue) is some(cue) { cue.tick > @tick }

  if @is_over() { return }
  @tick += 1
  oldest = @tick - news_ticks
  @news.retain(news => news.tick > oldest)
  @sink_moods()
  @take_cues()

  // The heads that can bark in their turns are those that could when the tick began.
  prove if ledger.knows_who_is_who(old self) {
    every id, _ in old @walkers {
      every head: Head {
        teamwork.is_at(self, head, id) == teamwork.is_at(old self, head, id)
      }
    }
  }

  if not @is_unbraiding { @take_turns() }
  prove if ledger.knows_who_is_who(old self) { teamwork.heracles_takes_two(old self, self) }
  prove strikes.hold(old self, self)

  // Saying these here, and again before the bell, cuts the proof from a minute to seconds.
  prove if not old @is_unbraiding {
    every head: Head { has_had_turn(old self, self, head) }
  }

  prove if ledger.knows_who_is_who(old self) { ledger.balances(old self, self) }
  @move_dog()
  @move_items()
  @move_walkers()
  @come_round()
  prove if not old @is_unbraiding {
    every head: Head { has_had_turn(old self, self, head) }
  }

  prove if ledger.knows_who_is_who(old self) { ledger.balances(old self, self) }
  prove if ledger.is_in_order(old self) {
    every duty: Duty {
      @tally.due(duty) + ledger.still_open(self, duty) == ledger.come_up(self, duty)
    }
  }

  if @is_over() { @close_gate() }
}

spec fn has_mood_moved_on(before: Mind, after: Mind, tick: Int) -> Bool {
  (if after.mood.is_above(before.mood) { before.has_order() and after.job is none })
    and after.mood.history.size == before.mood.history.size + Int(tick % 60 == 0)
}

spec fn has_had_turn(before: Shift, after: Shift, head: Head) -> Bool {
  mind = before.mind(head)
  if mind.pause_left > 0 { return after.mind(head).pause_left == mind.pause_left - 1 }
  if mind.is_idle() and not mind.is_waking() {
    targets.has_chosen(before, after, head)
  } else {
    true
  }
}

// This head's job, mouth and share of the tally are as they were.
pub spec fn sits_out(before: Shift, after: Shift, head: Head) -> Bool {
  after.mind(head).job == before.mind(head).job
    and after.mind(head).activity == before.mind(head).activity
    and keeps_his_own(before, after, head)
}

// His mouth and his share of the tally are as they were.
pub spec fn keeps_his_own(before: Shift, after: Shift, head: Head) -> Bool {
  after.items.held_id(head) == before.items.held_id(head)
    and after.tally.done_by(head) == before.tally.done_by(head)
}

pub fn Shift.announce(edit self, event: Event, position: Vector) {
  @news.push(News { event, position, tick: @tick })
}

pub fn Shift.settle(
  edit self,
  duty: Duty,
  done_by: Head?,
  position: Vector,
  helpers: List<Head> = [],
) {
  @tally.record(duty, done_by, helpers: helpers)
  @announce(if done_by is none { :missed(duty) } else { :done(duty) }, position)
}

fn Shift.sink_moods(edit self) {
  claim identical(self, Shift { ..old self, minds: @minds })
  claim every head: Head {
    @mind(head).thinks_as(old @mind(head))
      and @mind(head).waking_left == old @mind(head).waking_left
  }

  claim every head: Head {
    not @mind(head).mood.is_above(old @mind(head).mood)
      and has_mood_moved_on(old @mind(head), @mind(head), @tick)
  }

  for edit mind in @minds { mind.mood.advance(@tick) }
}

fn Shift.come_round(edit self) {
  claim identical(self, Shift { ..old self, minds: @minds })
  claim every head: Head {
    @mind(head).thinks_as(old @mind(head))
      and @mind(head).waking_left == max(old @mind(head).waking_left - 1, 0)
  }

  claim every head: Head { identical(@mind(head).mood, old @mind(head).mood) }

  for edit mind in @minds { mind.come_round() }
}

fn Shift.take_turns(edit self) {
  claim work.moves_nothing(old self, self)
  claim every head: Head {
    @mind(head).waking_left == old @mind(head).waking_left
      and if old @mind(head).is_waking() { sits_out(old self, self, head) }
  }

  claim every head: Head { has_had_turn(old self, self, head) }
  claim every head: Head {
    mind = old @mind(head)
    @mind(head).mood.history == mind.mood.history
      and (identical(@mind(head).mood, mind.mood) or (mind.has_order() and @mind(head).job is none))
  }

  // Whoever is still on a duty when it's done is thanked once, and no other head is.
  claim every head: Head { teamwork.has_had_his_due(old self, self, head) }
  claim teamwork.heracles_takes_two(old self, self) and teamwork.only_wears_down(old self, self)
  claim every head: Head {
    if old @mind(head).makes_sense() { @mind(head).makes_sense() }
  }

  claim ledger.balances(old self, self) and @tally.extends(old @tally)
  claim if ledger.knows_who_is_who(old self) { ledger.knows_who_is_who(self) }
  claim strikes.hold(old self, self)

  had_order = @minds.map(mind => mind.has_order())
  for turn, head in Head.all {
    invariant every other: Head {
      if Int(other) < turn {
        has_had_turn(old self, self, other)
      } else {
        teamwork.stands_by(old self, self, other) and keeps_his_own(old self, self, other)
      }
    }

    invariant teamwork.only_wears_down(old self, self)
    invariant every other: Head { teamwork.keeps_at_it(old self, self, other) }
    invariant every other: Head { teamwork.has_had_his_due(old self, self, other) }
    invariant teamwork.heracles_takes_two(old self, self)
    invariant strikes.hold(old self, self)

    // A helper who has just been thanked starts his wait with the finisher, in the next tick.
    if had_order[turn] and not @mind(head).has_order() { continue }
    work.take_turn(edit self, head)
  }
}

fn Shift.take_cues(edit self) {
  claim identical(self, Shift {
    ..old self,
    next_cue: @next_cue,
    items: @items,
    walkers: @walkers,
    news: @news,
  })

  claim every head: Head { @items.held_id(head) == old @items.held_id(head) }
  claim if @timetable.get(@next_cue) is some(cue) { cue.tick > @tick }
  claim every id, walker in old @walkers {
    if id < old @next_cue { identical(@walkers.get(id), some(walker)) }
  }

  claim if ledger.knows_who_is_who(old self) {
    ledger.knows_who_is_who(self) and ledger.balances(old self, self)
  }

  while @timetable.get(@next_cue) is some(cue) and cue.tick <= @tick {
    match copy cue.entrance {
      :walker(walker) => @walkers[@next_cue] = walker
      :item(item) => {
        @items.add(item)
        if item.kind != :cake { @announce(:thrown, item.thrown_from) }
      }
    }

    @next_cue += 1
  }
}

fn Shift.move_dog(edit self) {
  claim identical(self, Shift {
    ..old self,
    dog: @dog,
    is_unbraiding: @is_unbraiding,
    unbraided: @unbraided,
    news: @news,
  })

  spec record = old @dog.necks.braid.crossings
  claim if old @is_unbraiding and @dog.necks.braid.crossings != record {
    not record.is_empty() and @dog.necks.braid.crossings == record[..record.size - 1]
  }

  claim if old @is_unbraiding {
    @is_unbraiding == (not @dog.necks.braid.crossings.is_empty() and @can_afford_unbraiding())
      and (record.is_empty() or dog.is_less_tangled(old @dog.necks, @dog.necks))
  }

  before = @dog.necks.braid.crossings.size
  if @is_unbraiding {
    @dog.unbraid()
    @unbraided += before - @dog.necks.braid.crossings.size
  } else {
    @dog.advance(Head.all.map(head => work.aim(self, head)))
  }

  after = @dog.necks.braid.crossings.size
  if after != before {
    @announce(if after > before { :crossed } else { :uncrossed }, @dog.knot())
  }

  if after == 0 or not @can_afford_unbraiding() { @is_unbraiding = false }
}

fn Shift.move_items(edit self) {
  claim identical(self, Shift { ..old self, items: @items, tally: @tally, news: @news })
  claim ledger.balances(old self, self) and @tally.extends(old @tally)
  claim targets.has_nothing_new(old self, self)
  claim every head: Head { sits_out(old self, self, head) }
  claim strikes.credits_nobody(old self, self)

  mouths = Head.all.map(head => {
    bank.on_dry_land(@dog.position(head) + polar(@dog.direction(head), dog.stand_off))
  })

  sunk = @items.advance(mouths)
  for i, item in sunk {
    invariant every duty: Duty {
      @tally.due(duty)
        == old @tally.due(duty) + if duty == :fetch { sunk[..i].count(ledger.is_throw) } else { 0 }
    }

    if item.kind != :cake { @settle(:fetch, none, item.position) }
  }
}

fn Shift.move_walkers(edit self) {
  claim identical(self, Shift { ..old self, walkers: @walkers, tally: @tally, news: @news })
  claim ledger.balances(old self, self) and @tally.extends(old @tally)
  claim if ledger.knows_who_is_who(old self) { ledger.knows_who_is_who(self) }
  claim targets.has_nothing_new(old self, self)
  claim every head: Head { sits_out(old self, self, head) }
  claim strikes.credits_nobody(old self, self)
  claim every id, walker in @walkers { old @walkers.get(id)?.effort_left == walker.effort_left }

  for _, edit walker in @walkers { walker.advance() }
  prove every duty: Duty {
    ledger.still_open(self, duty) == ledger.still_open(old self, duty)
  }

  walkers = @walkers.values()
  for i, walker in walkers {
    invariant every duty: Duty {
      @tally.due(duty)
        == old @tally.due(duty)
          + walkers[..i].count(it => it.has_gone() and ledger.is_owed(it, duty))
    }

    if walker.has_gone() and walker.needs_attention() {
      @settle(walker.role.duty, none, walker.position)
    }
  }

  @walkers.retain((_, walker) => not walker.has_gone())

  // Those who were tallied are the ones who have been taken off the bank.
  prove every duty: Duty {
    ledger.still_open(self, duty) + walkers.count(it => it.has_gone() and ledger.is_owed(it, duty))
      == ledger.still_open(old self, duty)
  } by {
    ledger.gone_or_staying(walkers, duty)
  }
}

// Whatever is still undone at the bell has been missed.
fn Shift.close_gate(edit self) {
  claim identical(self, Shift { ..old self, tally: @tally }) and @tally.extends(old @tally)
  claim every duty: Duty {
    @tally.due(duty) == old @tally.due(duty) + ledger.still_open(self, duty)
  }

  claim every head: Head { sits_out(old self, self, head) }
  claim strikes.credits_nobody(old self, self)

  walkers = @walkers.values()
  for i, walker in walkers {
    invariant every duty: Duty {
      @tally.due(duty) == old @tally.due(duty) + walkers[..i].count(it => ledger.is_owed(it, duty))
    }

    if walker.needs_attention() { @tally.record(walker.role.duty, none) }
  }

  spec so_far = @tally
  items = @items.by_id.values()
  for i, item in items {
    invariant every duty: Duty {
      @tally.due(duty)
        == so_far.due(duty) + if duty == :fetch { items[..i].count(ledger.is_throw) } else { 0 }
    }

    if item.kind != :cake { @tally.record(:fetch, none) }
  }
}
