test "a tally counts by duty and by head" {
  var tally = Tally {}
  expect tally.percent() == 0
  tally.record(:sniff, :gobble, helpers: [:twig, :doze])
  tally.record(:sniff, none)
  tally.record(:fetch, :gobble)
  expect Duty.all.map(duty => (tally.done(duty), tally.due(duty))) == [(1, 2), (0, 0), (1, 1)]
  expect Head.all.map(head => tally.done_by(head)) == [2, 0, 0]
  expect Head.all.map(head => tally.helped_by(head)) == [0, 1, 1]
  expect tally.percent() == 66
}

expect [44, 45, 69, 70, 89, 90].map(percent => laurels(percent)) == [0, 1, 1, 2, 2, 3]
