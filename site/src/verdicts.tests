import ./rules/mind { Mind }
import ./rules/mood { Percent }

expect neglect([:twig]) == "Twig felt the most neglected."
expect neglect([:gobble, :doze]) == "Gobble and Doze felt equally neglected."
expect neglect([:gobble, :twig, :doze]) == "All three felt equally neglected."

fn twigs_complaint(average: Percent) -> Text {
  var shift = Shift(:first, 1)
  shift.minds = [Mind(mood: 100), Mind(mood: average), Mind(mood: 100)]
  complaint(shift)
}

test twigs_complaint {
  70 => "He had a lovely time, really. But somebody has to be third."
  69 => "He keeps glancing from you to the ferry and back."
  40 => "He keeps glancing from you to the ferry and back."
  39 => "He has drawn a stick in the dust, and is staring at it."
}
