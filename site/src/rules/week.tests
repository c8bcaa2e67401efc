import ./bank
import ./braid { Crossing }

// The coming night at its bell, with this many of its duties done.
fn scored(week: Week, done: Int, due: Int) -> Shift {
  var shift = week.open_night() else panic("the week has ended")
  for i in 0..due {
    shift.tally.record(:sniff, if i < done { some(Head.gobble) } else { none })
  }

  shift.tick = shift.night.ticks()
  shift
}

fn after_scores(scores: [(Int, Int)]) -> Week {
  var week = Week(1)
  for (done, due) in scores { week.close_night(scored(week, done, due)) }
  week
}

// Gives each head a mood that has this average, and ends at this percent.
fn set_moods(edit shift: Shift, averages: [Percent; 3], ends: [Percent; 3] = [0, 0, 0]) {
  for i in 0..3 {
    var feeling = mood.Mood(percent: averages[i])
    while feeling.percent() > ends[i] { feeling.advance(1) }
    feeling.cheer(ends[i] - feeling.percent())
    shift.minds[i].mood = feeling
  }
}

fn opened(week: Week) -> Shift { week.open_night() else panic("the week has ended") }

test "a week is five nights with rising quotas, each with its own timetable" (seed: Seed) {
  var week = Week(seed), nights = List<Shift>(), quotas = List<Int>()
  while week.coming() is some(evening) {
    expect opened(week).timetable == opened(week).timetable
    expect nights.all(earlier => earlier.timetable != opened(week).timetable)
    nights.push(opened(week))
    quotas.push(evening.quota)
    week.close_night(scored(week, 1, 1))
  }

  expect nights.map(shift => shift.night) == [:first, :plague, :plague, :heroes, :heroes]
  expect quotas == [60, 70, 80, 85, 90] and week.nights_passed() == 5 and not week.is_dismissed()
}

test "the purse, the moods, the braid and a strike carry over to the second night" {
  var week = Week(1)
  var first = scored(week, 11, 14)
  expect first.terms.opening_purse == 5
  first.tally.record(:sniff, :gobble, helpers: [:twig])
  first.unbraided = 4
  set_moods(edit first, [75, 61, 34], ends: [82, 55, 12])
  for head in [Head.twig, :doze] { first.dog.necks.swing(head, -2000, true) }
  first.dog.body.shoulders = bank.jetty
  week.close_night(first)
  expect week.purse() == 13 and week.strikers == [:doze]

  second = opened(week)
  expect second.minds.map(it => it.mood.percent()) == [82, 55, 40]
  expect second.minds.map(it => it.mood.average()) == [82, 55, 40]
  braid = second.dog.necks.braid
  expect braid.crossings
    == [Crossing { over: :twig, under: :gobble }, Crossing { over: :doze, under: :gobble }]
  expect Head.all.map(head => braid.free_length(head)) == [198, 216, 216]
  expect second.purse() == 13 and second.terms.strikers == [:doze]
  expect second.dog.body.shoulders == bank.post
}

fn strikers_after(take week: Week, averages: [Percent; 3]) -> List<Head> {
  var shift = scored(week, 1, 1)
  set_moods(edit shift, averages)
  week.close_night(shift)
  copy week.strikers
}

test "each neglected head with an average under 60 strikes, for one night" {
  expect strikers_after(Week(1), [59, 59, 80]) == [:gobble, :twig]
  expect strikers_after(Week(1), [20, 50, 55]) == [:gobble]
  expect strikers_after(Week(1), [60, 70, 80]).is_empty()
  expect strikers_after(Week { ..Week(1), strikers: [:gobble] }, [60, 70, 80]).is_empty()
}

test "35 of 43 on the third night leads to the stall, and 34 is a dismissal" {
  passed = after_scores([(12, 15), (40, 43), (35, 43)])
  expect passed.worked[2].score == 81 and passed.coming() == Evening.fourth
  failed = after_scores([(12, 15), (40, 43), (34, 43)])
  expect failed.worked[2].score == 79 and failed.is_dismissed() and failed.open_night() is none
  expect failed.standing() == Standing { nights_passed: 2, duties_done: 86 }
  expect Standing { nights_passed: 2, duties_done: 85 } < failed.standing()
  expect failed.standing() < Standing { nights_passed: 3, duties_done: 80 }
}

test "meeting a quota exactly is enough, and missing it by a hair isn't" {
  for evening in Evening.all {
    earlier = List.filled(Int(evening), (1, 1))
    expect after_scores(earlier + [(10 * evening.quota, 1000)]).nights_passed() == evening.number()
    expect after_scores(earlier + [(10 * evening.quota - 1, 1000)]).is_dismissed()
  }
}

test "whatever the tangle, it's saved, the next night opens with it, and it can be unbraided" (
  swings: List<(Head, Bool)>,
) {
  var week = Week(1)
  var first = scored(week, 1, 1)
  for (head, is_left) in swings {
    first.dog.necks.swing(head, if is_left { -2000 } else { 2000 }, true)
  }

  week.close_night(first)
  reloaded = json.decode<Week>(json.encode(week))
  expect reloaded == week
  var second = opened(reloaded)
  expect second.dog.necks.braid == first.dog.necks.braid
  second.start_unbraiding()
  while second.is_unbraiding { second.advance() }
  expect second.tick <= 240 and second.purse() == 6 - first.dog.necks.braid.crossings.size
}

fn on_offer(week: Week) -> List<(Head, Ware)> {
  Head.all.flat_map(
    head => Ware.all.filter(ware => week.can_buy(head, ware)).map(ware => (head, ware))
  )
}

test "a new week's five obols buy one supper, which is the first reading of that head's mood" {
  var week = Week(1)
  expect on_offer(week) == [(:gobble, :supper), (:twig, :supper), (:doze, :supper)]
  week.buy(:twig, :supper)
  expect week.purse() == 0 and on_offer(week).is_empty()
  expect opened(week).minds.map(it => it.mood.history[0]) == [70, 95, 70]
  week.buy(:doze, :supper)
  expect week.purse() == 0 and week.moods == [70, 95, 70]
}

test "a supper stops at 100, and then there's no use in another" {
  var week = Week { ..after_scores([(15, 15)]), moods: [99, 70, 70] }
  for _ in 0..2 { week.buy(:gobble, :supper) }
  expect week.moods == [100, 70, 70] and week.purse() == 15
}

test "60 obols buy a peace offering and a lesson, which lasts for the rest of the week" {
  var week = Week { ..after_scores([(15, 15), (20, 20), (20, 20)]), strikers: [:gobble, :doze] }
  expect week.purse() == 60
  expect on_offer(week).filter(((_, ware)) => ware != :supper) == [
    (:gobble, :peace), (:gobble, :barking), (:twig, :sniffing), (:twig, :barking), (:doze, :peace),
    (:doze, :sniffing),
  ]

  week.buy(:doze, :peace)
  week.buy(:twig, :barking)
  lessons = [Lesson { head: :twig, duty: :bark }].list()
  expect opened(week).terms == Terms { opening_purse: 5, strikers: [:gobble], lessons }
  week.close_night(scored(week, 60, 60))
  expect opened(week).terms.lessons == lessons
  expect not week.can_buy(:twig, :barking) and week.can_buy(:twig, :sniffing)
}

test "peace made with a night's wages is charged at the bell, beside Unbraid" {
  var week = Week { ..after_scores([(14, 15)]), strikers: [:doze] }
  var shift = opened(week)
  for _ in 0..5 { shift.tally.record(:sniff, :gobble) }
  expect not shift.make_peace(:doze) and shift.purse() == 24
  shift.tally.record(:sniff, :gobble)
  expect shift.make_peace(:doze) and shift.purse() == 0
  for _ in 6..35 { shift.tally.record(:sniff, :gobble) }
  shift.unbraided = 8
  shift.tick = shift.night.ticks()
  week.close_night(shift)
  expect shift.purse() == 21 and week.purse() == 21 and opened(week).purse() == 21
}

test "a head who has had a peace offering strikes again if he's neglected again" {
  var week = Week { ..after_scores([(15, 15), (40, 43)]), strikers: [:doze] }
  var shift = opened(week)
  expect shift.make_peace(:doze)
  shift.tally.record(:bark, :doze)
  shift.tick = shift.night.ticks()
  set_moods(edit shift, [80, 75, 41])
  week.close_night(shift)
  expect week.coming() == Evening.fourth and opened(week).terms.strikers == [:doze]
}

test "the stall is shut once the week has ended" {
  expect on_offer(after_scores([(40, 100)])).is_empty()
}

const saved = `{"seed":7,"worked":[{"score":80,"done":12,"unbraided":4,"neglected":["doze"]}],"spent_at_stall":5,"moods":[82,55,40],"strikers":["doze"],"lessons":[{"head":"twig","duty":"bark"}],"braid":[{"over":"twig","under":"gobble"}]}`

test "a saved week is read, unless it breaks one of the week's rules" {
  expect json.decode<Week>(saved).purse() == 8 and json.encode(json.decode<Week>(saved)) == saved
  (night, crossing) = (
    `{"score":80,"done":12,"unbraided":4,"neglected":["doze"]}`,
    `{"over":"twig","under":"gobble"}`,
  )
  twist = `{"over":"gobble","under":"twig"},{"over":"twig","under":"gobble"}`
  for (sound, damaged) in [
    (`"spent_at_stall":5`, `"spent_at_stall":14`),
    (`"done":12`, `"done":9223372036854775807`),
    (`"unbraided":4`, `"unbraided":-4`),
    (`"seed":7,`, ""),
    ("[82,", "[101,"),
    (night, List.filled(6, night.replace("80", "100")).join(",")),
    (night, "{night.replace("80", "59")},{night}"),
    (crossing, `{"over":"doze","under":"gobble"}`),
    (crossing, `{"over":"twig","under":"twig"}`),
    (crossing, "{crossing},{crossing}"),
    (crossing, "{crossing},{twist},{twist},{twist}"),
  ] {
    expect saved.contains(sound) and json.try_decode<Week>(saved.replace(sound, damaged)) is none
  }
}
