// The scripted players that the tests share. None of them makes peace during a night, unless it's
// drawn as an Input.
import ./commands { Command }
import ./cravings { Target }
import ./fixtures { Across, Down }
import ./heads { Head }
import ./shift { Shift }
import ./targets
import ./vector { Vector }
import ./watch { Watch }
import ./week { Ware, Week }

// The blind player presses 1 S, 2 F, 3 B in turn, a pair each second, whatever is going on.
//
// The other two give one order at a time, to a head who has none: his own specialty if it needs
// him, or else any duty that does, or else a pat for the saddest. They differ in two ways.
// - The steady player tries the heads in their own order, and the careful one the saddest first.
// - Where a target has all the heads that it needs, the steady player still sends another if it's
//   Heracles, and the careful one if it's the ferry.
pub type Player = blind | steady | careful

// Every player unbraids at four crossings, and gives no order until that's over.
pub fn Player.decide(self, edit watch: Watch) {
  if watch.shift.is_unbraiding { return }
  if watch.shift.dog.necks.braid.crossings.size >= 4 { watch.start_unbraiding() }
  if not watch.shift.is_unbraiding { @give_an_order(edit watch) }
}

pub fn Player.give_an_order(self, edit watch: Watch) {
  if self == :blind {
    head = Head.all[watch.shift.tick / 60 % 3]
    return give(edit watch, :press(head, specialty(head)))
  }

  in_order = Head.all.filter(head => not watch.shift.mind(head).has_order())
  saddest_first = in_order.sorted_by(head => watch.shift.mind(head).mood.percent())
  free_heads = if self == :careful { saddest_first } else { in_order }
  for head in free_heads {
    if @send_if_needed(edit watch, head, specialty(head)) { return }
  }

  for command in [Command.bark, :sniff, :fetch] {
    if free_heads.any(head => @send_if_needed(edit watch, head, command)) { return }
  }

  if saddest_first.first() is some(saddest) { _ = watch.order(saddest, :pat) }
}

table specialty(head: Head) -> Command {
  :gobble => :sniff
  :twig   => :fetch
  :doze   => :bark
}

fn Player.send_if_needed(self, edit watch: Watch, head: Head, command: Command) -> Bool {
  target = commands.target_for(watch.shift, head, command) else return false
  on_it = watch.shift.minds.count(mind => mind.has_order() and mind.job?.target == target)
  (on_it < targets.heads_needed(watch.shift, target) or @always_sends_to(watch.shift, target))
    and watch.order(head, target)
}

fn Player.always_sends_to(self, shift: Shift, target: Target) -> Bool {
  if self == :careful { return target == :ferry }
  target is :walker(id) and shift.walkers.get(id)?.role == :heracles
}

// Peace comes first, then supper for the sad, and then lessons. Some is kept back for Unbraid.
pub fn shop_with_care(edit week: Week) {
  for head in Head.all { week.buy(head, :peace) }
  for head in Head.all {
    if week.moods[Int(head)] <= 60 and week.purse() >= 10 { week.buy(head, :supper) }
  }

  for (head, lesson) in [(Head.twig, Ware.barking), (:doze, :sniffing), (:gobble, :barking)] {
    if week.purse() >= 35 { week.buy(head, lesson) }
  }
}

// A careless player is a list of these, which a test draws.
pub type Input = press(Head, Command) | point(Head, Across, Down) | unbraid | peace(Head)

pub fn give(edit watch: Watch, input: Input) {
  match input {
    :press(head, command) => {
      if commands.target_for(watch.shift, head, command) is some(target) {
        send(edit watch, head, target)
      }
    }
    :point(head, x, y) => {
      send(edit watch, head, commands.target_at(watch.shift, head, Vector { x: F64(x), y: F64(y) }))
    }
    :unbraid => watch.start_unbraiding()
    :peace(head) => watch.make_peace(head)
  }
}

// Before the bell, only a striker turns down a target that a press or the pointer has found.
fn send(edit watch: Watch, head: Head, target: Target) {
  may_refuse = watch.shift.is_over() or watch.shift.terms.strikers.has(head)
  expect watch.order(head, target) or may_refuse
}
