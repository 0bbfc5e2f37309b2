// Works out the loudnesses at which a source, or a pair of sources, best fits the evidence. `fit`
// does that for the ranking, and `tune` for a form or a search. They differ only in their leeway.
import ./candidate { Candidate, Member }
import ./evidence { Mark, Marks, Stay, Tally }
import ./source { Loudness, Source, disturbing_level, max_loudness, min_loudness }
import ./sound

part proofs/fitting

// How far from its setting an unmeasured source may be, in decibels.
pub const most_under = 10
pub const most_over = 20

// The loudnesses to try for a source. Among equal fits, the nearest to `favored` wins.
data Leeway { softest: Loudness, favored: Loudness, loudest: Loudness }
  where softest <= favored <= loudest

// The ranking takes a setting to be roughly right, so it stays near that, and changes it least.
fn near_setting(source: Source) -> Leeway {
  setting = source.loudness
  if source.is_measured {
    return Leeway { softest: setting, favored: setting, loudest: setting }
  }

  Leeway {
    softest: max(min_loudness, setting - most_under),
    favored: setting,
    loudest: min(max_loudness, setting + most_over),
  }
}

// A suggestion is there to replace the setting, and an unmarked source has none. So those try every
// loudness, and take the softest that will do.
const any_loudness = Leeway { softest: min_loudness, favored: min_loudness, loudest: max_loudness }

// A single source is tried as if it had a partner that's never heard, so one loudness will do.
const no_partner = Leeway { softest: min_loudness, favored: min_loudness, loudest: min_loudness }

// Nothing is left of any source after a loss of this many decibels.
const total_loss = max_loudness + 1

type Loss = Int where 0 <= it <= total_loss

// What's lost on the way to one stay, from a group's first source and from its partner.
data Reach { loss: Loss, partner_loss: Loss }

// A loudness for each of the two, and how they do. `change` is how far they are from those favored.
data Trial { loudness: Loudness, partner_loudness: Loudness, change: Int, tally: Tally }

// All that a group's trials need to know of it, and of the marks.
type Survey {
  leeway: Leeway,
  partner_leeway: Leeway,
  complaints: Size,
  disturbed: List<Reach>,
  quiet: List<Reach>,
}
  claim @disturbed.size <= @complaints

spec fn may_be(source: Source, loudness: Loudness) -> Bool {
  if source.is_measured {
    loudness == source.loudness
  } else {
    source.loudness - 10 <= loudness <= source.loudness + 20
  }
}

// These are the group's sources, in order, each at a loudness that it may be.
pub spec fn is_allowed(tried: [Source], group: [Source]) -> Bool {
  tried.size == group.size and every at, source in group {
    may_be(source, tried[at].loudness)
      and identical(tried[at], Source { ..source, loudness: tried[at].loudness })
  }
}

pub spec fn total_change(tried: [Source], group: [Source]) -> Int {
  require 1 <= group.size <= 2, tried.size == group.size

  first = (tried[0].loudness - group[0].loudness).abs()
  if group.size == 1 { first } else { first + (tried[1].loudness - group[1].loudness).abs() }
}

// The better fit wins, then the least change, then the softer first source, and then the other.
spec fn is_preferred(tried: [Source], other: [Source], group: [Source], marks: Marks) -> Bool {
  require 1 <= group.size <= 2, tried.size == other.size == group.size

  fits = (evidence.tally(tried, marks).fit(), evidence.tally(other, marks).fit())
  changes = (total_change(tried, group), total_change(other, group))
  if fits.0 != fits.1 { return fits.0 > fits.1 }
  if changes.0 != changes.1 { return changes.0 < changes.1 }
  if tried[0].loudness != other[0].loudness { return tried[0].loudness < other[0].loudness }
  tried[group.size - 1].loudness < other[group.size - 1].loudness
}

pub spec fn is_best_fit(fitted: [Source], group: [Source], marks: Marks) -> Bool {
  1 <= group.size <= 2 and is_allowed(fitted, group) and every tried: List<Source> {
    if is_allowed(tried, group) { not is_preferred(tried, fitted, group, marks) }
  }
}

// The group at the loudnesses that it's ranked at.
pub fn fit(group: [Source], marks: Marks) -> Candidate {
  require 1 <= group.size <= 2
  claim identical(result.as_set(), group)
  claim is_best_fit(result.as_fitted(), group, marks)
  claim result.tally == evidence.tally(result.as_fitted(), marks)
  claim result.change == total_change(result.as_fitted(), group)

  // Fitting never second-guesses a measurement, or does worse than the settings.
  claim if group.all(it => it.is_measured) {
    identical(result.as_fitted(), group) and result.change == 0
  }

  claim result.tally.fit() >= evidence.tally(group, marks).fit()

  partner_leeway = if group.size == 2 { near_setting(group[1]) } else { no_partner }
  found = survey(group, near_setting(group[0]), partner_leeway, marks)
  best = found.best_trial()
  var members: List<Member> = [Member { source: group[0], fitted_loudness: best.loudness }]
  if group.size == 2 {
    members.push(Member { source: group[1], fitted_loudness: best.partner_loudness })
  }

  fitted = Candidate { members, change: best.change, tally: best.tally }
  spec sources = fitted.as_fitted()
  proof a_trial_is_true(found, sources, group, marks)
  proof a_trial_is_true(found, group, group, marks)
  prove every tried: List<Source> {
    if is_allowed(tried, group) { not is_preferred(tried, sources, group, marks) }
  } by {
    a_trial_is_true(found, tried, group, marks)
  }

  fitted
}

pub data Suggestion { loudness: Loudness, tally: Tally }

// What the ranking would count for this source alone, at another loudness.
pub spec fn tally_at(source: Source, loudness: Loudness, marks: Marks) -> Tally {
  evidence.tally([Source { ..source, loudness }], marks)
}

spec fn is_no_better(tally: Tally, loudness: Loudness, best: Suggestion) -> Bool {
  tally.fit() < best.tally.fit() or (tally.fit() == best.tally.fit() and loudness >= best.loudness)
}

// The softest setting at which this source fits best on its own.
pub fn tune(source: Source, marks: Marks) -> Suggestion {
  spec complaints = marks.count((_, mark) => mark == :disturbed)
  claim result.tally == tally_at(source, result.loudness, marks)
  claim result.tally.explained + result.tally.unexplained == complaints
  claim every other: Loudness { is_no_better(tally_at(source, other, marks), other, result) }

  found = survey([source], any_loudness, no_partner, marks)
  best = found.best_trial()
  prove every loudness: Loudness {
    found.trial_at(loudness, min_loudness).tally == tally_at(source, loudness, marks)
  } by {
    a_trial_is_true(found, [Source { ..source, loudness }], [source], marks)
  }

  Suggestion { loudness: best.loudness, tally: best.tally }
}

// This leaves out the stays that the group couldn't disturb even at its loudest. A search makes a
// survey for every spot in the hotel, so it goes over the marks just once.
fn survey(group: [Source], leeway: Leeway, partner_leeway: Leeway, marks: Marks) -> Survey {
  require 1 <= group.size <= 2
  claim result.leeway == leeway and result.partner_leeway == partner_leeway
  claim result.is_of(group, marks)

  (loudest, partner_loudest) = (leeway.loudest, partner_leeway.loudest)
  var complaints = 0, disturbed = List<Reach>(), quiet = List<Reach>()
  for stay, mark in marks {
    spec seen = marks.entry_list()[..marks.size - _rest.size()]

    invariant disturbed.size <= complaints == seen.count(it => it.value == :disturbed)
    invariant stands_for(disturbed, seen, :disturbed, group, loudest, partner_loudest)
    invariant stands_for(quiet, seen, :quiet, group, loudest, partner_loudest)

    if mark == :empty { continue }
    if mark == :disturbed { complaints += 1 }
    reach = reach_to(stay, group)
    if reach.loudness_needed(partner_loudest) > loudest { continue }
    if mark == :disturbed { disturbed.push(reach) } else { quiet.push(reach) }
  }

  Survey { leeway, partner_leeway, complaints, disturbed, quiet }
}

fn loss_to(stay: Stay, source: Source) -> Loss {
  loss = source.route_to(stay.room.spot()).loss()
  if loss < total_loss and source.is_active(stay.night) { loss } else { total_loss }
}

fn reach_to(stay: Stay, group: [Source]) -> Reach {
  require 1 <= group.size <= 2

  Reach {
    loss: loss_to(stay, group[0]),
    partner_loss: if group.size == 2 { loss_to(stay, group[1]) } else { total_loss },
  }
}

// The level that a source has to bring to disturb a room, if its partner brings too little. Each
// row is the lowest level whose power makes up the rest of 30 dB's, by `sound.power`: 29 dB brings
// 79% of that, and 24 dB is the first to bring the other 21%. `the_table_adds_up_power` proves it.
table level_needed(partner_level: Int) -> Int {
  29      => 24
  28      => 26
  27      => 27
  26      => 28
  24..=25 => 29
  else    => disturbing_level
}

// The softest that the first source could be, with the stay still disturbed.
fn Reach.loudness_needed(self, partner_loudness: Loudness) -> Int {
  partner_level = partner_loudness - @partner_loss
  if partner_level >= disturbing_level { return min_loudness }
  max(min_loudness, @loss + level_needed(partner_level))
}

// How many of these stays are within earshot at each loudness of the first source. A stay comes
// within earshot at some loudness and stays there, so one pass over them is enough.
fn count_by_loudness(stays: [Reach], partner_loudness: Loudness) -> List<Int> {
  claim result.size == max_loudness + 1
  claim every loudness: Loudness {
    result[loudness] == count_within(stays, loudness, partner_loudness)
  }

  var counts = List.filled(max_loudness + 1, 0)
  for done, reach in stays {
    invariant every at in 0..=max_loudness {
      counts[at] == count_at(stays[..done], at, partner_loudness)
    }

    needed = reach.loudness_needed(partner_loudness)
    if needed <= max_loudness { counts[needed] += 1 }
  }

  for loudness in 1..counts.size {
    invariant every at in 0..loudness { counts[at] == count_within(stays, at, partner_loudness) }
    invariant every at in loudness..=max_loudness {
      counts[at] == count_at(stays, at, partner_loudness)
    }

    counts[loudness] += counts[loudness - 1]
  }

  counts
}

fn Trial.beats(self, other: Trial) -> Bool {
  (-@tally.fit(), @change, @loudness, @partner_loudness)
    < (-other.tally.fit(), other.change, other.loudness, other.partner_loudness)
}

fn Survey.trial(
  self,
  loudness: Loudness,
  partner_loudness: Loudness,
  explained: Size,
  false_alarms: Size,
) -> Trial {
  Trial {
    loudness,
    partner_loudness,
    change: (loudness - @leeway.favored).abs() + (partner_loudness - @partner_leeway.favored).abs(),
    tally: Tally { explained, unexplained: @complaints - explained, false_alarms },
  }
}

// The best trial that has the partner at this loudness.
fn Survey.best_beside(self, partner_loudness: Loudness) -> Trial {
  proved require @partner_leeway.has(partner_loudness)
  claim @allows(result)
  claim every other: Loudness {
    if @leeway.has(other) { not @trial_at(other, partner_loudness).beats(result) }
  }

  explained = count_by_loudness(@disturbed, partner_loudness)
  false_alarms = count_by_loudness(@quiet, partner_loudness)
  softest = @leeway.softest
  var best = @trial(softest, partner_loudness, explained[softest], false_alarms[softest])
  for loudness in softest + 1..=@leeway.loudest {
    invariant @allows(best)
    invariant every other: Loudness {
      if softest <= other < loudness { not @trial_at(other, partner_loudness).beats(best) }
    }

    trial = @trial(loudness, partner_loudness, explained[loudness], false_alarms[loudness])
    if trial.beats(best) { best = trial }
  }

  best
}

fn Survey.best_trial(self) -> Trial {
  claim @allows(result)
  claim every partner: Loudness {
    every other: Loudness {
      if @partner_leeway.has(partner) and @leeway.has(other) {
        not @trial_at(other, partner).beats(result)
      }
    }
  }

  var best = @best_beside(@partner_leeway.softest)
  for partner_loudness in @partner_leeway.softest + 1..=@partner_leeway.loudest {
    invariant every partner: Loudness {
      every other: Loudness {
        if @partner_leeway.softest <= partner < partner_loudness and @leeway.has(other) {
          not @trial_at(other, partner).beats(best)
        }
      }
    }

    trial = @best_beside(partner_loudness)
    if trial.beats(best) { best = trial }
  }

  best
}
