// A week on the gate as it stands between nights: what's been earned, and what follows the dog.
import json { Json }
import ./braid { Braid }
import ./dog { Dog }
import ./heads { Head }
import ./mind { Mind }
import ./mood { Percent }
import ./necks { Necks }
import ./nights { Night }
import ./shift { Shift }
import ./terms { Lesson, Terms, peace_price }

pub table Evening | night: Night | quota: Percent {
  first           | :first       | 60
  second          | :plague      | 70
  third           | :plague      | 80
  fourth          | :heroes      | 85
  fifth           | :heroes      | 90
}

pub fn Evening.number(self) -> Int { Int(self) + 1 }

// What Charon's stall sells, each for one head.
pub table Ware | title: Str        | price: u32 {
  supper       | "Supper"          | 5
  peace        | "Peace offering"  | peace_price
  sniffing     | "Sniffing lesson" | 30
  barking      | "Barking lesson"  | 30
}

const supper_cheer = 25
const opening_purse = 5
const lowest_morning_mood = 40

// A neglected head strikes if his average mood was under this.
const contented_mood = 60

// A week's seed stands for five of a night's, of which there are a million.
pub const seeds = 200_000
pub type Seed = Int where 0 <= it < seeds

// How a night went. `unbraided` is what Unbraid took from the purse.
pub data Outcome { score: Percent, done: u32, unbraided: u32, neglected: List<Head> }
pub Outcome is Json

// One week is better than another if it passed more nights, or as many and did more duties.
pub data Standing { nights_passed: Int, duties_done: Int }
pub Standing is Ordered
pub Standing is Json

// The moods, the strikers and the braid are those that the coming night starts with. Peace that was
// made during a night counts as spent at the stall.
pub type Week {
  seed: Seed,
  pub readonly worked: List<Outcome>,
  pub readonly spent_at_stall: u32,
  pub readonly moods: [Percent; 3],
  pub readonly strikers: List<Head>,
  pub readonly lessons: List<Lesson>,
  pub readonly braid: Braid,
}
  // No more has been taken from the purse than went in. A saved week is checked against these
  // claims as it's read, which can't be done for one that calls a method.
  claim @worked.sum(it => Int(it.unbraided)) + @spent_at_stall
    <= 5 + @worked.sum(it => Int(it.done))
  // No night follows the fifth, or a dismissal.
  claim @worked.size <= 5
  claim every i, outcome in @worked {
    i == @worked.size - 1 or outcome.score >= Evening.all[i].quota
  }
  // Only working a night changes the braid, or the list of nights. No lesson is forgotten.
  claim every method except [close_night] { @braid == old @braid and @worked == old @worked }
  claim every method {
    every lesson in old @lessons { @lessons.has(lesson) }
  }

pub Week is Json

// A reload changes nothing.
pub proof fn reads_back(week: Week) { claim json.try_decode<Week>(json.encode(week)) == week }

pub fn Week.new(seed: Seed) -> Week {
  Week {
    seed,
    worked: [],
    spent_at_stall: 0,
    moods: [mood.usual_percent; 3],
    strikers: [],
    lessons: [],
    braid: Braid(),
  }
}

pub fn Week.duties_done(self) -> Int { @worked.sum(outcome => Int(outcome.done)) }

pub fn Week.purse(self) -> Int {
  opening_purse + @duties_done() - @worked.sum(outcome => Int(outcome.unbraided)) - @spent_at_stall
}

pub fn Week.is_dismissed(self) -> Bool {
  @worked.last() is some(outcome) and outcome.score < Evening.all[@worked.size - 1].quota
}

pub fn Week.nights_passed(self) -> Int { @worked.size - Int(@is_dismissed()) }

pub fn Week.standing(self) -> Standing {
  Standing { nights_passed: @nights_passed(), duties_done: @duties_done() }
}

// The night that's to be worked next, or none if the week has ended.
pub fn Week.coming(self) -> Evening? {
  spec has_failed = any i, outcome in @worked { outcome.score < [60, 70, 80, 85, 90][i] }
  claim (result is none) == (has_failed or @worked.size == 5)
  claim if result is some(evening) { Int(evening) == @worked.size }

  if @is_dismissed() { none } else { Evening.all.get(@worked.size) }
}

fn Week.terms(self) -> Terms {
  Terms { opening_purse: @purse(), strikers: @strikers, lessons: @lessons }
}

pub fn Week.would_gain_by(self, head: Head, ware: Ware) -> Bool {
  match ware {
    :supper => @moods[Int(head)] < 100
    :peace => @strikers.has(head)
    :sniffing => not @terms().is_skilled(head, :sniff)
    :barking => not @terms().is_skilled(head, :bark)
  }
}

pub fn Week.can_buy(self, head: Head, ware: Ware) -> Bool {
  @coming() is not none and Int(ware.price) <= @purse() and @would_gain_by(head, ware)
}

// Whatever is too dear, or would change nothing, isn't bought.
pub fn Week.buy(edit self, head: Head, ware: Ware) {
  spec before = old self
  spec price = match ware {
    :supper => 5
    :peace => 25
    else => 30
  }

  spec is_sold = before.can_buy(head, ware)
  claim if is_sold { @purse() == before.purse() - price } else { identical(self, before) }

  // Every sale changes something, and only what it was sold for.
  claim if is_sold {
    @moods != before.moods or @strikers != before.strikers or @lessons != before.lessons
  }

  claim every other: Head {
    is_his = is_sold and other == head
    was = before.moods[Int(other)]
    @moods[Int(other)] == (if is_his and ware == :supper { min(was + 25, 100) } else { was })
      and @strikers.has(other) == (before.strikers.has(other) and not (is_his and ware == :peace))
  }

  claim @lessons == match ware {
    :sniffing if is_sold => before.lessons + [Lesson { head, duty: :sniff }]
    :barking if is_sold => before.lessons + [Lesson { head, duty: :bark }]
    else => before.lessons
  }

  if not @can_buy(head, ware) { return }
  @spent_at_stall += ware.price
  match ware {
    :supper => @moods[Int(head)] = min(@moods[Int(head)] + supper_cheer, 100)
    :peace => @strikers.retain(striker => striker != head)
    :sniffing => @lessons.push(Lesson { head, duty: :sniff })
    :barking => @lessons.push(Lesson { head, duty: :bark })
  }
}

// The coming night as it begins, which is the same each time that it's asked for.
pub fn Week.open_night(self) -> Shift? {
  claim if result is some(shift) {
    shift.dog.necks.braid.crossings == @braid.crossings and every head: Head {
      mood = shift.mind(head).mood
      mood.percent() == @moods[Int(head)]
        and mood.history == [mood.percent()]
        and shift.items.held_id(head) is none
    }
  }

  evening = try @coming()
  Shift {
    night: evening.night,
    timetable: evening.night.timetable(5 * @seed + Int(evening)),
    terms: @terms(),
    dog: Dog { necks: Necks(braid: @braid) },
    minds: [Mind(mood: @moods[0]), Mind(mood: @moods[1]), Mind(mood: @moods[2])],
  }
}

// What the coming night has spent on peace that the week hasn't yet been charged for.
pub fn Week.owed_for_peace(self, shift: Shift) -> Int {
  peace_price * Head.all.count(head => @strikers.has(head) and not shift.terms.strikers.has(head))
}

// Takes in the coming night, once it has been worked to its bell.
pub fn Week.close_night(edit self, shift: Shift) {
  proved require @coming() is not none and shift.is_over()
  proved require shift.purse() is some(obols)
    and obols == @purse() + shift.tally.all_done() - shift.unbraided - @owed_for_peace(shift)
    and obols >= 0
  claim @purse() == shift.purse() and @braid.crossings == shift.dog.necks.braid.crossings
  claim @worked.last() is some(outcome)
    and @worked == old @worked + [outcome]
    and outcome.score == shift.tally.percent()
    and outcome.done == shift.tally.all_done()
    and outcome.neglected == shift.most_neglected()
  claim every head: Head {
    mood = shift.mind(head).mood
    is_lowest = every other: Head { mood.average() <= shift.mind(other).mood.average() }
    @moods[Int(head)] == max(mood.percent(), 40)
      and @strikers.has(head) == (is_lowest and mood.average() < 60)
  }

  @spent_at_stall += u32(@owed_for_peace(shift))
  neglected = shift.most_neglected()
  @strikers = neglected.filter(head => shift.mind(head).mood.average() < contented_mood)
  @moods = [morning_mood(shift, :gobble), morning_mood(shift, :twig), morning_mood(shift, :doze)]
  @braid = shift.dog.necks.braid
  @worked.push(Outcome {
    score: shift.tally.percent(),
    done: u32(shift.tally.all_done()),
    unbraided: u32(shift.unbraided),
    neglected,
  })
}

fn morning_mood(shift: Shift, head: Head) -> Percent {
  max(shift.mind(head).mood.percent(), lowest_morning_mood)
}
