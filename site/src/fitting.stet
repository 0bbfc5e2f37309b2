// Works out the loudnesses at which a source, or a pair of sources, best fits the evidence.
import ./candidate { Candidate, Member }
import ./evidence { Mark, Marks, Stay, Tally }
import ./source { Loudness, Source, disturbing_level, max_loudness, min_loudness }
import ./sound

part proofs/fitting

// How far from its setting an unmeasured source may be, in decibels.
pub const most_under = 10
pub const most_over = 20

// Nothing is left of any source after a loss of this many decibels.
const total_loss = max_loudness + 1

type Loss = Int where 0 <= it <= total_loss

// What's lost on the way to one stay, from a group's first source and from its partner.
data Reach { loss: Loss, partner_loss: Loss }

// A loudness for each of the two, and how they do. `change` is their distance from the settings.
data Trial { loudness: Loudness, partner_loudness: Loudness, change: Int, tally: Tally }

// All that a group's trials need to know of it, and of the marks.
type Survey {
  leeway: Leeway,
  partner_leeway: Leeway,
  complaints: Size,
  disturbed: List<Reach>,
  quiet: List<Reach>,
}
  claim @disturbed.size <= @complaints

spec fn may_be(source: Source, loudness: Loudness) -> Bool {
  if source.is_measured {
    loudness == source.loudness
  } else {
    source.loudness - 10 <= loudness <= source.loudness + 20
  }
}

// These are the group's sources, in order, each at a loudness that it may be.
pub spec fn is_allowed(tried: [Source], group: [Source]) -> Bool {
  tried.size == group.size and every at, source in group {
    may_be(source, tried[at].loudness)
      and identical(tried[at], Source { ..source, loudness: tried[at].loudness })
  }
}

pub spec fn total_change(tried: [Source], group: [Source]) -> Int {
  require 1 <= group.size <= 2, tried.size == group.size

  first = (tried[0].loudness - group[0].loudness).abs()
  if group.size == 1 { first } else { first + (tried[1].loudness - group[1].loudness).abs() }
}

// The better fit wins, then the least change, then the softer first source, and then the other.
spec fn is_preferred(tried: [Source], other: [Source], group: [Source], marks: Marks) -> Bool {
  require 1 <= group.size <= 2, tried.size == other.size == group.size

  fits = (evidence.tally(tried, marks).fit(), evidence.tally(other, marks).fit())
  changes = (total_change(tried, group), total_change(other, group))
  if fits.0 != fits.1 { return fits.0 > fits.1 }
  if changes.0 != changes.1 { return changes.0 < changes.1 }
  if tried[0].loudness != other[0].loudness { return tried[0].loudness < other[0].loudness }
  tried[group.size - 1].loudness < other[group.size - 1].loudness
}

pub spec fn is_best_fit(fitted: [Source], group: [Source], marks: Marks) -> Bool {
  1 <= group.size <= 2 and is_allowed(fitted, group) and every tried: List<Source> {
    if is_allowed(tried, group) { not is_preferred(tried, fitted, group, marks) }
  }
}

// A single source is fitted as if its partner were never heard.
pub fn fit(group: [Source], marks: Marks) -> Candidate {
  require 1 <= group.size <= 2
  claim identical(result.as_set(), group)
  claim is_best_fit(result.as_fitted(), group, marks)
  claim result.tally == evidence.tally(result.as_fitted(), marks)
  claim result.change == total_change(result.as_fitted(), group)

  // Fitting never second-guesses a measurement, or does worse than the settings.
  claim if group.all(it => it.is_measured) {
    identical(result.as_fitted(), group) and result.change == 0
  }

  claim result.tally.fit() >= evidence.tally(group, marks).fit()

  found = survey(group, marks)
  best = found.best_trial()
  var members: List<Member> = [Member { source: group[0], fitted_loudness: best.loudness }]
  if group.size == 2 {
    members.push(Member { source: group[1], fitted_loudness: best.partner_loudness })
  }

  fitted = Candidate { members, change: best.change, tally: best.tally }
  spec sources = fitted.as_fitted()
  proof a_trial_is_true(found, sources, group, marks)
  proof a_trial_is_true(found, group, group, marks)
  prove every tried: List<Source> {
    if is_allowed(tried, group) { not is_preferred(tried, sources, group, marks) }
  } by {
    a_trial_is_true(found, tried, group, marks)
  }

  fitted
}

data Leeway { softest: Loudness, setting: Loudness, loudest: Loudness }
  where softest <= setting <= loudest

fn leeway(source: Source) -> Leeway {
  setting = source.loudness
  if source.is_measured {
    return Leeway { softest: setting, setting, loudest: setting }
  }

  Leeway {
    softest: max(min_loudness, setting - most_under),
    setting,
    loudest: min(max_loudness, setting + most_over),
  }
}

fn partner_leeway(group: [Source]) -> Leeway {
  if group.size == 2 { return leeway(group[1]) }
  Leeway { softest: min_loudness, setting: min_loudness, loudest: min_loudness }
}

fn survey(group: [Source], marks: Marks) -> Survey {
  require 1 <= group.size <= 2
  claim result.is_of(group, marks)

  Survey {
    leeway: leeway(group[0]),
    partner_leeway: partner_leeway(group),
    complaints: marks.count((_, mark) => mark == :disturbed),
    disturbed: reaches(group, :disturbed, marks),
    quiet: reaches(group, :quiet, marks),
  }
}

fn loss_to(stay: Stay, source: Source) -> Loss {
  if not source.is_active(stay.night) { return total_loss }
  min(total_loss, source.route_to(stay.room.spot()).loss())
}

fn reach_to(stay: Stay, group: [Source]) -> Reach {
  require 1 <= group.size <= 2

  Reach {
    loss: loss_to(stay, group[0]),
    partner_loss: if group.size == 2 { loss_to(stay, group[1]) } else { total_loss },
  }
}

// The stays with this mark, without those that the group couldn't disturb even at its loudest.
fn reaches(group: [Source], wanted: Mark, marks: Marks) -> List<Reach> {
  require 1 <= group.size <= 2
  claim result.size <= marks.count((_, mark) => mark == wanted)
  claim stands_for(result, marks.entry_list(), wanted, group)

  (loudest, partner_loudest) = (leeway(group[0]).loudest, partner_leeway(group).loudest)
  var found = List<Reach>()
  for stay, mark in marks {
    spec seen = marks.entry_list()[..marks.size - _rest.size()]

    invariant found.size <= seen.count(it => it.value == wanted)
    invariant stands_for(found, seen, wanted, group)

    if mark != wanted { continue }
    reach = reach_to(stay, group)
    if reach.loudness_needed(partner_loudest) <= loudest { found.push(reach) }
  }

  found
}

// The level that a source has to bring to disturb a room, if its partner brings too little.
table level_needed(partner_level: Int) -> Int {
  29      => 24
  28      => 26
  27      => 27
  26      => 28
  24..=25 => 29
  else    => disturbing_level
}

// The softest that the first source could be, with the stay still disturbed.
fn Reach.loudness_needed(self, partner_loudness: Loudness) -> Int {
  partner_level = partner_loudness - @partner_loss
  if partner_level >= disturbing_level { return min_loudness }
  max(min_loudness, @loss + level_needed(partner_level))
}

// How many of these stays are within earshot at each loudness of the first source. A stay comes
// within earshot at some loudness and stays there, so one pass over them is enough.
fn count_by_loudness(stays: [Reach], partner_loudness: Loudness) -> List<Int> {
  claim result.size == max_loudness + 1
  claim every loudness: Loudness {
    result[loudness] == count_within(stays, loudness, partner_loudness)
  }

  var counts = List.filled(max_loudness + 1, 0)
  for done, reach in stays {
    invariant every at in 0..=max_loudness {
      counts[at] == count_at(stays[..done], at, partner_loudness)
    }

    needed = reach.loudness_needed(partner_loudness)
    if needed <= max_loudness { counts[needed] += 1 }
  }

  for loudness in 1..counts.size {
    invariant every at in 0..loudness { counts[at] == count_within(stays, at, partner_loudness) }
    invariant every at in loudness..=max_loudness {
      counts[at] == count_at(stays, at, partner_loudness)
    }

    counts[loudness] += counts[loudness - 1]
  }

  counts
}

fn Trial.beats(self, other: Trial) -> Bool {
  (-@tally.fit(), @change, @loudness, @partner_loudness)
    < (-other.tally.fit(), other.change, other.loudness, other.partner_loudness)
}

fn Survey.trial(
  self,
  loudness: Loudness,
  partner_loudness: Loudness,
  explained: Size,
  false_alarms: Size,
) -> Trial {
  Trial {
    loudness,
    partner_loudness,
    change: (loudness - @leeway.setting).abs() + (partner_loudness - @partner_leeway.setting).abs(),
    tally: Tally { explained, unexplained: @complaints - explained, false_alarms },
  }
}

// The best trial that has the partner at this loudness.
fn Survey.best_beside(self, partner_loudness: Loudness) -> Trial {
  proved require @partner_leeway.has(partner_loudness)
  claim @allows(result)
  claim every other: Loudness {
    if @leeway.has(other) { not @trial_at(other, partner_loudness).beats(result) }
  }

  explained = count_by_loudness(@disturbed, partner_loudness)
  false_alarms = count_by_loudness(@quiet, partner_loudness)
  softest = @leeway.softest
  var best = @trial(softest, partner_loudness, explained[softest], false_alarms[softest])
  for loudness in softest + 1..=@leeway.loudest {
    invariant @allows(best)
    invariant every other: Loudness {
      if softest <= other < loudness { not @trial_at(other, partner_loudness).beats(best) }
    }

    trial = @trial(loudness, partner_loudness, explained[loudness], false_alarms[loudness])
    if trial.beats(best) { best = trial }
  }

  best
}

fn Survey.best_trial(self) -> Trial {
  claim @allows(result)
  claim every partner: Loudness {
    every other: Loudness {
      if @partner_leeway.has(partner) and @leeway.has(other) {
        not @trial_at(other, partner).beats(result)
      }
    }
  }

  var best = @best_beside(@partner_leeway.softest)
  for partner_loudness in @partner_leeway.softest + 1..=@partner_leeway.loudest {
    invariant every partner: Loudness {
      every other: Loudness {
        if @partner_leeway.softest <= partner < partner_loudness and @leeway.has(other) {
          not @trial_at(other, partner).beats(best)
        }
      }
    }

    trial = @best_beside(partner_loudness)
    if trial.beats(best) { best = trial }
  }

  best
}
