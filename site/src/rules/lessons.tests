// What a lesson does to a head's work.
import ./fixtures { quiet_shift, run, send_in, ticks_barking, ticks_sniffing }
import ./heads { Head }
import ./terms { Lesson }

test "a lesson makes one head as good as the best at one duty, and sulking still halves it" {
  var barker = quiet_shift(lessons: [Lesson { head: :twig, duty: :bark }])
  var sniffer = quiet_shift(lessons: [Lesson { head: :doze, duty: :sniff }])
  expect Head.all.map(head => ticks_barking(barker, head, :orpheus)) == [110, 55, 55]
  expect Head.all.map(head => ticks_sniffing(barker, head)) == [43, 85, 85]
  expect Head.all.map(head => ticks_sniffing(sniffer, head)) == [43, 85, 43]
  run(edit barker, 30)
  run(edit sniffer, 30)
  expect ticks_barking(barker, :twig, :orpheus) == 110 and ticks_sniffing(sniffer, :doze) == 85
}

test "a lesson doesn't let Twig wear Heracles down alone" {
  var shift = quiet_shift(lessons: [Lesson { head: :twig, duty: :bark }])
  send_in(edit shift, 0, :heracles)
  expect shift.order(:twig, :walker(0))
  run(edit shift, 5)
  expect shift.mind(:twig).activity == :barking and shift.walkers[0].effort_left == 1100
}
