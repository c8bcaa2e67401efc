test "a head that's ignored sulks after 27 seconds, and is cheered out of it" {
  var mood = Mood()
  for tick in 1..=1600 { mood.advance(tick) }
  expect not mood.is_sulking()
  mood.advance(1601)
  expect mood.is_sulking()
  mood.cheer(100)
  expect mood.percent() == 100
}

test "the average is of every second" {
  var mood = Mood()
  for tick in 1..=120 { mood.advance(tick) }
  expect mood.history == [70, 68, 67] and mood.average() == 68
}

expect most_neglected([50, 60, 49]) == [:doze]
expect most_neglected([40, 60, 40]) == [:gobble, :doze]
