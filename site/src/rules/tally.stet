// The duties that have been settled in a shift, one way or the other.
import json { Json }
import ./heads { Head }

pub table Duty | title: Str {
  sniff        | "Arrivals sniffed"
  bark         | "Sneaks turned back"
  fetch        | "Throws fetched"
}

pub Duty is Json

// A duty that was missed was done by nobody. One that was shared counts for the head who finished
// it.
pub data Entry { duty: Duty, done_by: Head?, helpers: List<Head> }

pub data Tally { entries: List<Entry> = [] }

pub fn Tally.record(edit self, duty: Duty, done_by: Head?, helpers: List<Head> = []) {
  claim @entries == old @entries + [Entry { duty, done_by, helpers }]
  claim every other: Duty { @due(other) == old @due(other) + Int(other == duty) }
  claim every head: Head { @done_by(head) == old @done_by(head) + Int(done_by == head) }

  @entries.push(Entry { duty, done_by, helpers })
}

// Entries may have been added, but none has been changed or taken out.
pub spec fn Tally.extends(self, earlier: Tally) -> Bool {
  @entries.size >= earlier.entries.size and @entries[..earlier.entries.size] == earlier.entries
}

pub proof fn done_stays_done(earlier: Tally, later: Tally) {
  claim if later.extends(earlier) { later.all_done() >= earlier.all_done() }
}

pub fn Tally.due(self, duty: Duty) -> Int { @entries.count(entry => entry.duty == duty) }

pub fn Tally.done(self, duty: Duty) -> Int {
  @entries.count(entry => entry.duty == duty and entry.done_by is not none)
}

pub fn Tally.done_by(self, head: Head) -> Int { @entries.count(entry => entry.done_by == head) }

pub fn Tally.helped_by(self, head: Head) -> Int { @entries.count(entry => entry.helpers.has(head)) }

pub fn Tally.all_done(self) -> Int {
  // The total agrees with both ways of breaking it down.
  claim result == @done(:sniff) + @done(:bark) + @done(:fetch)
  claim result == @done_by(:gobble) + @done_by(:twig) + @done_by(:doze)

  @entries.count(entry => entry.done_by is not none)
}

pub fn Tally.all_due(self) -> Int {
  claim result == @due(:sniff) + @due(:bark) + @due(:fetch)

  @entries.size
}

// This rounds down, so that only a perfect shift gets 100.
pub fn Tally.percent(self) -> Int {
  spec done = @entries.count(entry => entry.done_by is not none)
  claim if @entries.size > 0 {
    result * @entries.size <= 100 * done < (result + 1) * @entries.size
  }

  claim 0 <= result <= 100
  claim (result == 100) == (@entries.size > 0 and @entries.all(entry => entry.done_by is not none))

  if @entries.is_empty() { 0 } else { 100 * @all_done() / @all_due() }
}

pub table laurels(percent: Int) -> Int {
  90..=100 => 3
  70..=89  => 2
  45..=69  => 1
  else     => 0
}
