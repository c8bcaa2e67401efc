fn cakes(cues: [Cue]) -> Int {
  cues.count(cue => cue.entrance is :item(item) and item.kind == :cake)
}

test "a timetable is in order, and leaves time for its last duty" (night: Night, seed: u32) {
  cues = night.timetable(seed)
  expect cues.map(cue => cue.tick) == cues.map(cue => cue.tick).sorted()
  expect cues.all(cue => 0 < cue.tick <= (night.seconds - 11) * 60)
}

test "everything that's thrown lands on the bank" (night: Night, seed: u32) {
  for cue in night.timetable(seed) {
    :item(item) = cue.entrance else continue
    expect 260.0 < item.position.x < 800.0 and 60.0 < item.position.y < 660.0
  }
}

test "a seed decides the timetable" {
  expect Night.first.timetable(1) == Night.first.timetable(1)
  expect Night.first.timetable(1) != Night.first.timetable(2)
}

test "Psyche brings a cake of her own each time" {
  expect Night.all.map(night => cakes(night.timetable(1))) == [2, 3 + 2, 3 + 2]
}

test "everyone makes for the gate but Sisyphus, who makes for the ferry" (night: Night, seed: u32) {
  for cue in night.timetable(seed) {
    :walker(walker) = cue.entrance else continue
    expect walker.route.last() == if walker.role == :sisyphus { bank.jetty } else { bank.gate }
  }
}
