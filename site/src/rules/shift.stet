// One shift at the gate: everything that's on the bank, and how a tick moves it on.
import ./bank { ticks_a_second }
import ./braid { is_a_pass_each, only_undoing_restores }
import ./cravings { Target }
import ./dog { Dog }
import ./heads { Head }
import ./items { Items }
import ./mind { Mind }
import ./mood
import ./nights { Cue, Night }
import ./tally { Duty, Tally }
import ./targets
import ./vector { Vector, polar }
import ./walkers { Walker }
import ./work

pub type Event = done(Duty) | missed(Duty) | unmasked | thrown | eaten | crossed | uncrossed

// Something that has just happened, for the page to show and to play a sound for.
pub data News { event: Event, position: Vector, tick: Int }

const news_ticks = 2 * ticks_a_second

pub data Shift {
  night: Night,
  timetable: List<Cue>,
  next_cue: Int = 0,
  tick: Int = 0,
  dog: Dog = Dog {},
  minds: [Mind; 3] = [Mind {}, Mind {}, Mind {}],
  is_unbraiding: Bool = false,
  items: Items = Items(),
  walkers: Map<Int, Walker> = Map(),
  tally: Tally = Tally {},
  news: List<News> = [],
}

pub fn Shift.new(night: Night, seed: Int) -> Shift {
  Shift { night, timetable: night.timetable(seed) }
}

pub fn Shift.is_over(self) -> Bool { @tick >= @night.ticks() }

pub fn Shift.seconds(self) -> F64 { F64(@tick) / F64(ticks_a_second) }

pub fn Shift.seconds_left(self) -> Int { (@night.ticks() - @tick).ceil_div(ticks_a_second) }

pub fn Shift.mind(self, head: Head) -> edit Mind { @minds[Int(head)] }

pub fn Shift.most_neglected(self) -> List<Head> {
  mood.most_neglected([
    @minds[0].mood.average(),
    @minds[1].mood.average(),
    @minds[2].mood.average(),
  ])
}

// Gives a head a target. Returns false if that has gone, or is in another head's mouth.
pub fn Shift.order(edit self, head: Head, target: Target) -> Bool {
  // An order changes only what the heads mean to do, so it leaves the necks and their record alone.
  claim identical(self, Shift { ..old self, minds: @minds, is_unbraiding: @is_unbraiding })

  if @is_over() { return false }
  lure = targets.lure(self, head, target) else return false
  @is_unbraiding = false
  @mind(head).obey(target, lure)
  true
}

// Takes all three heads off their jobs, until the braid is out or there's a new order.
pub fn Shift.start_unbraiding(edit self) {
  claim identical(self, Shift { ..old self, minds: @minds, is_unbraiding: @is_unbraiding })

  if @is_over() or @dog.necks.braid.crossings.is_empty() { return }
  @is_unbraiding = true
  for edit mind in @minds { mind.call_off() }
}

pub fn Shift.advance(edit self) {
  spec before = old @dog.necks.braid
  spec newest = before.crossings.size - 1
  claim if old @is_over() { identical(self, old self) }
  claim if not old @is_over() and not old @is_unbraiding {
    is_a_pass_each(before, @dog.necks.braid)
  }

  // Unbraiding makes no crossing, and takes out only the newest.
  claim if old @is_unbraiding and @dog.necks.braid.crossings != before.crossings {
    @dog.necks.braid.crossings == before.crossings[..newest]
  }

  // It never gets stuck, and it goes on until the last crossing is out.
  claim if old @is_unbraiding and not old @is_over() {
    @is_unbraiding == (not @dog.necks.braid.crossings.is_empty())
      and (newest < 0 or dog.is_less_tangled(old @dog.necks, @dog.necks))
  }

  claim only_undoing_restores(before, @dog.necks.braid)

  if @is_over() { return }
  @tick += 1
  oldest = @tick - news_ticks
  @news.retain(news => news.tick > oldest)
  for edit mind in @minds { mind.mood.advance(@tick) }
  @take_cues()
  if not @is_unbraiding {
    for head in Head.all { work.take_turn(edit self, head) }
  }

  @move_dog()
  @move_items()
  @move_walkers()
  for edit mind in @minds { mind.come_round() }
  if @is_over() { @close_gate() }
}

pub fn Shift.announce(edit self, event: Event, position: Vector) {
  @news.push(News { event, position, tick: @tick })
}

pub fn Shift.settle(edit self, duty: Duty, done_by: Head?, position: Vector) {
  @tally.record(duty, done_by)
  @announce(if done_by is none { :missed(duty) } else { :done(duty) }, position)
}

fn Shift.take_cues(edit self) {
  while @timetable.get(@next_cue) is some(cue) and cue.tick <= @tick {
    match copy cue.entrance {
      :walker(walker) => @walkers[@next_cue] = walker
      :item(item) => {
        @items.add(item)
        if item.kind != :cake { @announce(:thrown, item.thrown_from) }
      }
    }

    @next_cue += 1
  }
}

fn Shift.move_dog(edit self) {
  before = @dog.necks.braid.crossings.size
  if @is_unbraiding {
    @dog.unbraid()
  } else {
    @dog.advance(Head.all.map(head => work.aim(self, head)))
  }

  after = @dog.necks.braid.crossings.size
  if after != before {
    @announce(if after > before { :crossed } else { :uncrossed }, @dog.knot())
  }

  if after == 0 { @is_unbraiding = false }
}

fn Shift.move_items(edit self) {
  mouths = Head.all.map(head => {
    bank.on_dry_land(@dog.position(head) + polar(@dog.direction(head), dog.stand_off))
  })

  for item in @items.advance(mouths) {
    if item.kind != :cake { @settle(:fetch, none, item.position) }
  }
}

fn Shift.move_walkers(edit self) {
  for _, edit walker in @walkers { walker.advance() }
  for walker in @walkers.values() {
    if walker.has_gone() and walker.needs_attention() {
      @settle(walker.role.duty, none, walker.position)
    }
  }

  @walkers.retain((_, walker) => not walker.has_gone())
}

// Whatever is still undone at the bell has been missed.
fn Shift.close_gate(edit self) {
  for _, walker in @walkers {
    if walker.needs_attention() { @tally.record(walker.role.duty, none) }
  }

  for _, item in @items.by_id {
    if item.kind != :cake { @tally.record(:fetch, none) }
  }
}
