// What the report says.
import ./rules/heads { Head }
import ./rules/shift { Shift }
import ./rules/week { Evening, Standing, Week }
import ./words

pub table from_hades(laurels: Int) -> Str {
  3    => "Who’s a good dog? All of you."
  2    => "Hades nods, very slightly."
  1    => "The gate is mostly still there."
  else => "Hades is asking about cats."
}

// `after` is the week that this evening's bell has left.
pub fn on_quota(evening: Evening, after: Week) -> Text {
  if after.is_dismissed() {
    return "That’s under the quota of {evening.quota}%, so you’re dismissed."
  }

  "That meets the quota of {evening.quota}%. The purse has {after.purse().with_noun("obol", "obols")}."
}

pub fn standing(week: Standing) -> Text {
  "{week.nights_passed.with_noun("night", "nights")} passed, {week.duties_done.with_noun("duty", "duties")} done"
}

pub fn strike_notice(head: Head) -> Text {
  "{head.title} is on strike for the next night, and won’t {words.refused_work(head)}."
}

pub fn neglect(heads: [Head]) -> Text {
  match heads {
    [only] => "{only.title} felt the most neglected."
    [first, second] => "{first.title} and {second.title} felt equally neglected."
    else => "All three felt equally neglected."
  }
}

pub fn complaint(shift: Shift) -> Str {
  neglected = shift.most_neglected()
  [head] = neglected else return "It’s the first thing that they’ve ever agreed on."
  grievance(head, shift.mind(head).mood.average())
}

table grievance(head: Head, average_mood: Int) -> Str {
  _       | 70..=100 => "He had a lovely time, really. But somebody has to be third."
  :gobble | 40..=69  => "He says that it’s fine, and that he wasn’t hungry anyway."
  :gobble | _        => "He has begun to look thoughtfully at the other two."
  :twig   | 40..=69  => "He keeps glancing from you to the ferry and back."
  :twig   | _        => "He has drawn a stick in the dust, and is staring at it."
  :doze   | 40..=69  => "He would have liked to be asked, even if he’d have said no."
  :doze   | _        => "He was only pretending to sleep, to see whether you’d notice."
}
