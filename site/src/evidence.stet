// What the team has painted, and how well some sources account for it.
import time { Date }
import ./building { Room }
import ./source { Source, max_sources, would_disturb }

// One room on one night.
pub data Stay { night: Date, room: Room }

pub type Mark = disturbed | quiet | empty
pub type Marks = Map<Stay, Mark>

// A false alarm is a room that was confirmed quiet, though the sources would have disturbed it.
pub type Finding = explained | unexplained | false_alarm | rightly_quiet | no_evidence

table finding_for(mark: Mark, is_loud: Bool) -> Finding {
  :disturbed | true  => :explained
  :disturbed | false => :unexplained
  :quiet     | true  => :false_alarm
  :quiet     | false => :rightly_quiet
  :empty     | _     => :no_evidence
}

pub fn judge(sources: [Source], stay: Stay, mark: Mark) -> Finding {
  claim (result == :no_evidence) == (mark == :empty)
  claim (result is :explained | :unexplained) == (mark == :disturbed)
  claim (result is :explained | :false_alarm)
    == (mark != :empty and would_disturb(sources, stay.room, stay.night))
  claim if result == :explained {
    any source in sources { not source.nights_off.has(stay.night) }
  }

  finding_for(mark, would_disturb(sources, stay.room, stay.night))
}

pub data Tally { explained: Size = 0, unexplained: Size = 0, false_alarms: Size = 0 }

// How many of these stays have this mark, and are within earshot of the sources.
pub spec fn count_loud(entries: [MapEntry<Stay, Mark>], mark: Mark, sources: [Source]) -> Int {
  entries.count(it => it.value == mark and would_disturb(sources, it.key.room, it.key.night))
}

spec fn count_found(entries: [MapEntry<Stay, Mark>], finding: Finding, sources: [Source]) -> Int {
  entries.count(it => judge(sources, it.key, it.value) == finding)
}

pub fn tally(sources: [Source], marks: Marks) -> Tally {
  require sources.size <= max_sources
  claim never panics
  claim result.explained + result.unexplained == marks.count((_, mark) => mark == :disturbed)

  // An empty room is in none of the counts.
  claim result.explained == count_loud(marks.entry_list(), :disturbed, sources)
  claim result.false_alarms == count_loud(marks.entry_list(), :quiet, sources)

  // These are the sizes of the lists that `stays_found` gives.
  claim result.unexplained == count_found(marks.entry_list(), :unexplained, sources)
  claim result.false_alarms == count_found(marks.entry_list(), :false_alarm, sources)

  var counts = Tally {}
  for stay, mark in marks {
    spec seen = marks.entry_list()[..marks.size - _rest.size()]

    // Each claim holds of the marks seen so far.
    invariant counts.explained + counts.unexplained == seen.count(it => it.value == :disturbed)
    invariant counts.explained == count_loud(seen, :disturbed, sources)
    invariant counts.false_alarms == count_loud(seen, :quiet, sources)
    invariant counts.unexplained == count_found(seen, :unexplained, sources)
    invariant counts.false_alarms == count_found(seen, :false_alarm, sources)

    match judge(sources, stay, mark) {
      :explained => counts.explained += 1
      :unexplained => counts.unexplained += 1
      :false_alarm => counts.false_alarms += 1
      :rightly_quiet | :no_evidence => {}
    }
  }

  counts
}

// The explained complaints, as a percentage of all complaints and false alarms. Rooms that were
// rightly quiet are left out, or a source that reaches nobody would score well in a quiet hotel.
// It's rounded down, but not to 0, so that explaining something always beats explaining nothing.
pub fn Tally.fit(self) -> Int {
  claim 0 <= result <= 100
  claim (result == 100) == (@explained > 0 and @unexplained == 0 and @false_alarms == 0)
  claim (result == 0) == (@explained == 0)
  spec counted = @explained + @unexplained + @false_alarms
  claim if result > 0 { 100 * @explained < (result + 1) * counted }
  claim if result > 1 { result * counted <= 100 * @explained }

  if @explained == 0 { return 0 }
  max(1, 100 * @explained / (@explained + @unexplained + @false_alarms))
}

// Under this percentage, a candidate gets more wrong than right.
const weak_fit = 50

pub type Doubt = poor_fit | nothing_quiet

// Why an explanation with this tally can't be relied on, or none if it can.
pub fn Tally.doubt(self, marks: Marks) -> Doubt? {
  if @fit() < weak_fit { return :poor_fit }
  if marks.any((_, mark) => mark == :quiet) { none } else { :nothing_quiet }
}

// The stays with this finding, newest first.
pub fn stays_found(finding: Finding, sources: [Source], marks: Marks) -> List<Stay> {
  require sources.size <= max_sources
  claim result.size == count_found(marks.entry_list(), finding, sources)
  claim every stay, mark in marks { result.has(stay) == (judge(sources, stay, mark) == finding) }
  claim every stay in result { marks.has(stay) }
  claim result.all_distinct(stay => stay)
  claim every at in 1..result.size {
    result[at - 1].night.day_number() >= result[at].night.day_number()
  }

  var stays = List<Stay>()
  for stay, mark in marks {
    spec seen = marks.entry_list()[..marks.size - _rest.size()]

    invariant stays.size == count_found(seen, finding, sources)
    invariant every listed in stays { marks.has(listed) and not _rest.has(listed) }
    invariant every other, its_mark in marks {
      _rest.has(other) or stays.has(other) == (judge(sources, other, its_mark) == finding)
    }

    if judge(sources, stay, mark) == finding { stays.push(stay) }
  }

  stays.sort_by(stay => (-stay.night.day_number(), stay.room.number()))
  stays
}
