// One shift at the gate: everything that's on the bank, and how a tick moves it on.
import ./bank { ticks_a_second }
import ./braid { only_undoing_restores }
import ./cravings { Target }
import ./dog { Dog }
import ./heads { Head }
import ./items { Items }
import ./ledger
import ./mind { Mind }
import ./mood
import ./nights { Cue, Night }
import ./strikes
import ./tally { Duty, Tally }
import ./targets
import ./teamwork
import ./terms { Terms, peace_price }
import ./tick_rules { has_had_turn, keeps_his_own }
import ./turn_rules
import ./vector { Vector, polar }
import ./walkers { Walker }
import ./work

pub type Event =
  | done(Duty)
  | missed(Duty)
  | unmasked
  | thrown
  | eaten
  | crossed
  | uncrossed
  | refused(Head)
  | appeased(Head)

// Something that has just happened, for the page to show and to play a sound for.
pub data News { event: Event, position: Vector, tick: Int }

const news_ticks = 2 * ticks_a_second

pub data Shift {
  night: Night,
  timetable: List<Cue>,
  terms: Terms = Terms {},
  next_cue: Int = 0,
  tick: Int = 0,
  dog: Dog = Dog {},
  minds: [Mind; 3] = [Mind(), Mind(), Mind()],
  is_unbraiding: Bool = false,
  // How many crossings Unbraid has taken out.
  unbraided: Int = 0,
  spent_on_peace: u32 = 0,
  items: Items = Items(),
  walkers: Map<Int, Walker> = Map(),
  tally: Tally = Tally {},
  news: List<News> = [],
  // The ids of the impostors who have been sniffed, which only the ledger's proofs need.
  unmasked: ProofOnly<List<Int>> = proof_only([]),
}

pub fn Shift.new(night: Night, seed: Int) -> Shift {
  claim ledger.is_in_order(result)

  Shift { night, timetable: night.timetable(seed) }
}

pub fn Shift.is_over(self) -> Bool { @tick >= @night.ticks() }

pub fn Shift.seconds(self) -> F64 { F64(@tick) / F64(ticks_a_second) }

pub fn Shift.seconds_left(self) -> Int { (@night.ticks() - @tick).ceil_div(ticks_a_second) }

pub fn Shift.mind(self, head: Head) -> edit Mind { @minds[Int(head)] }

// Each duty pays an obol, and Unbraid costs one a crossing. A single shift has no purse.
pub fn Shift.purse(self) -> Int? {
  (try @terms.opening_purse) + @tally.all_done() - @unbraided - @spent_on_peace
}

pub fn Shift.can_afford_unbraiding(self) -> Bool {
  if @purse() is some(obols) { obols > 0 } else { true }
}

// The purse isn't below zero, and has an obol for the crossing that Unbraid is working on.
pub spec fn Shift.is_solvent(self) -> Bool {
  @unbraided >= 0
    and if @terms.opening_purse is some(opening) {
      opening + @tally.all_done() - @unbraided - @spent_on_peace >= Int(@is_unbraiding)
    }
}

pub fn Shift.most_neglected(self) -> List<Head> {
  claim every head: Head {
    result.has(head)
      == every other: Head { @mind(head).mood.average() <= @mind(other).mood.average() }
  }

  mood.most_neglected([
    @minds[0].mood.average(),
    @minds[1].mood.average(),
    @minds[2].mood.average(),
  ])
}

// Gives a head a target. Returns false if that has gone, is in another head's mouth, or he refuses
// it.
pub fn Shift.order(edit self, head: Head, target: Target) -> Bool {
  // An order changes only what the heads mean to do, so it leaves the necks and their record alone.
  claim identical(self, Shift {
    ..old self,
    minds: @minds,
    is_unbraiding: @is_unbraiding,
    news: @news,
  })

  // A refusal is news, and changes nothing else.
  spec is_refused = targets.refuses(old self, head, target)
  claim is_refused or identical(@news, old @news)
  claim result
    == (not old @is_over() and targets.lure(old self, head, target) is not none and not is_refused)
  claim if result {
    @mind(head).has_order() and @mind(head).job?.target == target and not @is_unbraiding
  } else {
    identical(self, Shift { ..old self, news: @news })
  }

  claim every other: Head { other == head or identical(@mind(other), old @mind(other)) }

  // It starts the wait if it breaks a nap, and otherwise leaves the wait as it was.
  spec mind = old @mind(head)
  spec breaks_nap =
    mind.activity == :napping and not (target == :cushion and mind.job?.target == target)
  claim @mind(head).waking_left == if result and breaks_nap { 30 } else { mind.waking_left }

  if @is_over() { return false }
  lure = targets.lure(self, head, target) else return false
  if targets.refuses(self, head, target) {
    @news.retain(news => news.event != :refused(head))
    @announce(:refused(head), @dog.position(head))
    return false
  }

  @is_unbraiding = false
  @mind(head).obey(target, lure)
  true
}

// Takes all three heads off their jobs, until the braid is out, the purse is empty or there's a new
// order.
pub fn Shift.start_unbraiding(edit self) {
  claim identical(self, Shift { ..old self, minds: @minds, is_unbraiding: @is_unbraiding })

  spec starts = not old @is_over()
    and not old @dog.necks.braid.crossings.is_empty()
    and old @can_afford_unbraiding()
  claim if starts { @is_unbraiding } else { identical(self, old self) }
  claim if starts {
    every head: Head {
      mind = old @mind(head)
      @mind(head).job is none
        and @mind(head).waking_left == if mind.activity == :napping { 30 } else { mind.waking_left }
    }
  }

  if @is_over() or @dog.necks.braid.crossings.is_empty() or not @can_afford_unbraiding() { return }
  @is_unbraiding = true
  for edit mind in @minds { mind.call_off() }
}

pub fn Shift.can_make_peace(self, head: Head) -> Bool {
  not @is_over() and @terms.strikers.has(head) and @purse() is some(obols) and obols >= peace_price
}

// Ends a head's strike for the rest of the night. Returns false if it can't be bought.
pub fn Shift.make_peace(edit self, head: Head) -> Bool {
  // It's sold to a striker, before the bell, for 25 obols. No other head's strike ends.
  spec obols = (old @purse()) else 0
  claim result == (old @terms.strikers.has(head) and not old @is_over() and obols >= 25)
  claim if result { @purse() == obols - 25 } else { identical(self, old self) }
  claim every other: Head {
    @terms.strikers.has(other)
      == (old @terms.strikers.has(other) and not (result and other == head))
  }

  // It isn't an order, so it leaves every head's job, mood, nap and mouth alone.
  claim identical(self, Shift {
    ..old self,
    terms: Terms { ..old @terms, strikers: @terms.strikers },
    spent_on_peace: @spent_on_peace,
    is_unbraiding: @is_unbraiding,
    news: @news,
  })

  // Unbraid stops only if the offering took the last obol.
  claim @is_unbraiding == (old @is_unbraiding and not (result and obols == 25))

  if not @can_make_peace(head) { return false }
  @spent_on_peace += peace_price
  @terms.strikers.retain(striker => striker != head)
  if not @can_afford_unbraiding() { @is_unbraiding = false }
  @news.retain(news => news.event != :refused(head))
  @announce(:appeased(head), @dog.position(head))
  true
}

// Takes one tick. tick_rules.stet spells out the rules that are only named here.
pub fn Shift.advance(edit self) {
  // The clock and the timetable.
  spec is_running = not old @is_over()
  claim if is_running { @tick == old @tick + 1 } else { identical(self, old self) }
  claim tick_rules.keeps_the_nights_terms(old self, self)
  claim if is_running { tick_rules.has_all_that_is_due(self) }

  // The necks.
  spec heads_work = is_running and not old @is_unbraiding
  spec heads_unbraid = is_running and old @is_unbraiding
  claim only_undoing_restores(old @dog.necks.braid, @dog.necks.braid)
  claim if heads_work { tick_rules.crosses_without_flicker(old self, self) }
  claim if heads_unbraid { tick_rules.unbraids_newest_first(old self, self) }
  claim if heads_unbraid { tick_rules.unbraids_to_the_end(old self, self) }

  // The purse.
  claim tick_rules.charges_only_for_unbraid(old self, self)
  claim if old @is_solvent() { @is_solvent() } by { tally.done_stays_done(old @tally, @tally) }

  // The heads.
  claim if is_running { tick_rules.shortens_each_waking(old self, self) }
  claim tick_rules.waking_heads_sit_out(old self, self)
  claim before Dog.advance(_, aims) { tick_rules.waking_heads_do_not_pull(old self, aims) }
  claim if heads_work { tick_rules.all_have_had_turns(old self, self) }
  claim tick_rules.minds_still_make_sense(old self, self)
  claim if is_running { tick_rules.moods_move_on(old self, self) }

  // The duties: each is tallied once, strikers strike, and Heracles takes two.
  claim @tally.extends(old @tally)
  claim if ledger.is_in_order(old self) { ledger.is_in_order(self) }
  claim strikes.hold(old self, self)
  claim if ledger.knows_who_is_who(old self) { teamwork.heracles_takes_two(old self, self) }

  if @is_over() { return }
  @tick += 1
  @forget_old_news()
  @sink_moods()
  @take_cues()
  if not @is_unbraiding { @take_turns() }
  @move_dog()
  @move_items()
  @move_walkers()
  @come_round()
  if @is_over() { @close_gate() }
}

pub fn Shift.announce(edit self, event: Event, position: Vector) {
  @news.push(News { event, position, tick: @tick })
}

pub fn Shift.settle(
  edit self,
  duty: Duty,
  done_by: Head?,
  position: Vector,
  helpers: List<Head> = [],
) {
  @tally.record(duty, done_by, helpers: helpers)
  @announce(if done_by is none { :missed(duty) } else { :done(duty) }, position)
}

fn Shift.forget_old_news(edit self) {
  claim identical(self, Shift { ..old self, news: @news })

  oldest = @tick - news_ticks
  @news.retain(news => news.tick > oldest)
}

fn Shift.sink_moods(edit self) {
  claim identical(self, Shift { ..old self, minds: @minds })
  claim every head: Head {
    @mind(head).thinks_as(old @mind(head))
      and @mind(head).waking_left == old @mind(head).waking_left
  }

  claim every head: Head { not @mind(head).mood.is_above(old @mind(head).mood) }
  claim tick_rules.moods_move_on(old self, self)
  claim teamwork.no_team_grows(old self, self)

  for edit mind in @minds { mind.mood.advance(@tick) }
}

fn Shift.come_round(edit self) {
  claim identical(self, Shift { ..old self, minds: @minds })
  claim tick_rules.shortens_each_waking(old self, self)
  claim tick_rules.leaves_the_heads_alone(old self, self)
  claim every head: Head { identical(@mind(head).mood, old @mind(head).mood) }
  claim ledger.balances(old self, self)

  for edit mind in @minds { mind.come_round() }
}

fn Shift.take_turns(edit self) {
  claim turn_rules.moves_nothing(old self, self)
  claim every head: Head { @mind(head).waking_left == old @mind(head).waking_left }
  claim tick_rules.waking_heads_sit_out(old self, self)
  claim tick_rules.all_have_had_turns(old self, self)
  claim tick_rules.minds_still_make_sense(old self, self)
  claim every head: Head {
    turn_rules.is_cheered_only_by_finishing(old self, self, head)
  }

  // Whoever is still on a duty when it's done is thanked once, and no other head is.
  claim every head: Head { teamwork.has_had_his_due(old self, self, head) }
  claim teamwork.heracles_takes_two(old self, self) and teamwork.only_wears_down(old self, self)

  claim ledger.balances(old self, self) and @tally.extends(old @tally)
  claim if ledger.knows_who_is_who(old self) { ledger.knows_who_is_who(self) }
  claim strikes.hold(old self, self)

  had_order = @minds.map(mind => mind.has_order())
  for turn, head in Head.all {
    invariant every other: Head {
      if Int(other) < turn {
        has_had_turn(old self, self, other)
      } else {
        teamwork.stands_by(old self, self, other) and keeps_his_own(old self, self, other)
      }
    }

    invariant tick_rules.waking_heads_sit_out(old self, self)
    invariant tick_rules.minds_still_make_sense(old self, self)
    invariant teamwork.only_wears_down(old self, self)
    invariant every other: Head { teamwork.keeps_at_it(old self, self, other) }
    invariant every other: Head { teamwork.has_had_his_due(old self, self, other) }
    invariant teamwork.no_team_grows(old self, self)
    invariant teamwork.heracles_takes_two(old self, self)
    invariant strikes.hold(old self, self)

    // A helper who has just been thanked starts his wait with the finisher, in the next tick.
    if had_order[turn] and not @mind(head).has_order() { continue }
    work.take_turn(edit self, head)
  }
}

fn Shift.take_cues(edit self) {
  claim identical(self, Shift {
    ..old self,
    next_cue: @next_cue,
    items: @items,
    walkers: @walkers,
    news: @news,
  })

  claim every head: Head { @items.held_id(head) == old @items.held_id(head) }
  claim tick_rules.has_all_that_is_due(self)
  claim if ledger.knows_who_is_who(old self) { teamwork.no_team_grows(old self, self) }
  claim every id, walker in old @walkers {
    if id < old @next_cue { identical(@walkers.get(id), some(walker)) }
  }

  claim if ledger.knows_who_is_who(old self) {
    ledger.knows_who_is_who(self) and ledger.balances(old self, self)
  }

  while @timetable.get(@next_cue) is some(cue) and cue.tick <= @tick {
    match copy cue.entrance {
      :walker(walker) => @walkers[@next_cue] = walker
      :item(item) => {
        @items.add(item)
        if item.kind.is_throw { @announce(:thrown, item.thrown_from) }
      }
    }

    @next_cue += 1
  }
}

fn Shift.move_dog(edit self) {
  claim identical(self, Shift {
    ..old self,
    dog: @dog,
    is_unbraiding: @is_unbraiding,
    unbraided: @unbraided,
    news: @news,
  })

  // With these, the proof of a whole tick needn't look inside, which keeps it quick and steady.
  claim only_undoing_restores(old @dog.necks.braid, @dog.necks.braid)
  claim if not old @is_unbraiding {
    not @is_unbraiding and tick_rules.crosses_without_flicker(old self, self)
  }

  claim tick_rules.charges_only_for_unbraid(old self, self)
  claim if old @is_unbraiding { tick_rules.unbraids_newest_first(old self, self) }
  claim if old @is_unbraiding { tick_rules.unbraids_to_the_end(old self, self) }
  claim tick_rules.leaves_the_heads_alone(old self, self)
  claim ledger.balances(old self, self)

  before = @dog.necks.braid.crossings.size
  if @is_unbraiding {
    @dog.unbraid()
    @unbraided += before - @dog.necks.braid.crossings.size
  } else {
    @dog.advance(Head.all.map(head => work.aim(self, head)))
  }

  after = @dog.necks.braid.crossings.size
  if after != before {
    @announce(if after > before { :crossed } else { :uncrossed }, @dog.knot())
  }

  if after == 0 or not @can_afford_unbraiding() { @is_unbraiding = false }
}

fn Shift.move_items(edit self) {
  claim identical(self, Shift { ..old self, items: @items, tally: @tally, news: @news })
  claim ledger.balances(old self, self) and @tally.extends(old @tally)
  claim tick_rules.leaves_the_heads_alone(old self, self)

  mouths = Head.all.map(head => {
    bank.on_dry_land(@dog.position(head) + polar(@dog.direction(head), dog.stand_off))
  })

  sunk = @items.advance(mouths)
  for i, item in sunk {
    invariant every duty: Duty {
      @tally.due(duty)
        == old @tally.due(duty) + if duty == :fetch { sunk[..i].count(ledger.is_throw) } else { 0 }
    }

    if item.kind.is_throw { @settle(:fetch, none, item.position) }
  }
}

fn Shift.move_walkers(edit self) {
  claim identical(self, Shift { ..old self, walkers: @walkers, tally: @tally, news: @news })
  claim ledger.balances(old self, self) and @tally.extends(old @tally)
  claim if ledger.knows_who_is_who(old self) { ledger.knows_who_is_who(self) }
  claim tick_rules.leaves_the_heads_alone(old self, self)
  claim every id, walker in @walkers { old @walkers.get(id)?.effort_left == walker.effort_left }

  for _, edit walker in @walkers { walker.advance() }
  prove every duty: Duty {
    ledger.still_open(self, duty) == ledger.still_open(old self, duty)
  }

  walkers = @walkers.values()
  for i, walker in walkers {
    invariant every duty: Duty {
      @tally.due(duty)
        == old @tally.due(duty)
          + walkers[..i].count(it => it.has_gone() and ledger.is_owed(it, duty))
    }

    if walker.has_gone() and walker.needs_attention() {
      @settle(walker.role.duty, none, walker.position)
    }
  }

  @walkers.retain((_, walker) => not walker.has_gone())

  // Those who were tallied are the ones who have been taken off the bank.
  prove every duty: Duty {
    ledger.still_open(self, duty) + walkers.count(it => it.has_gone() and ledger.is_owed(it, duty))
      == ledger.still_open(old self, duty)
  } by {
    ledger.gone_or_staying(walkers, duty)
  }
}

// Whatever is still undone at the bell has been missed.
fn Shift.close_gate(edit self) {
  claim identical(self, Shift { ..old self, tally: @tally }) and @tally.extends(old @tally)
  claim every duty: Duty {
    @tally.due(duty) == old @tally.due(duty) + ledger.still_open(self, duty)
  }

  claim tick_rules.leaves_the_heads_alone(old self, self)

  walkers = @walkers.values()
  for i, walker in walkers {
    invariant every duty: Duty {
      @tally.due(duty) == old @tally.due(duty) + walkers[..i].count(it => ledger.is_owed(it, duty))
    }

    if walker.needs_attention() { @tally.record(walker.role.duty, none) }
  }

  spec so_far = @tally
  items = @items.by_id.values()
  for i, item in items {
    invariant every duty: Duty {
      @tally.due(duty)
        == so_far.due(duty) + if duty == :fetch { items[..i].count(ledger.is_throw) } else { 0 }
    }

    if item.kind.is_throw { @tally.record(:fetch, none) }
  }
}
