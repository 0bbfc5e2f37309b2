// Ranks every source and every pair of sources by how well it fits the evidence.
import ./candidate { Candidate }
import ./evidence { Marks }
import ./fitting { is_best_fit, total_change }
import ./source { Source }

// One of the sources, or two from different places in their list.
spec fn is_drawn_from(group: [Source], sources: [Source]) -> Bool {
  any first in 0..sources.size {
    identical(group, [sources[first]]) or any second in first + 1..sources.size {
      identical(group, [sources[first], sources[second]])
    }
  }
}

// This is the same for a pair whichever way round it is.
spec fn lineup(group: [Source]) -> (Int, Int) {
  (one, other) = (group.first()?.id else 0, group.last()?.id else 0)
  (min(one, other), max(one, other))
}

fn singles_and_pairs(sources: [Source]) -> List<List<Source>> {
  claim every source in sources { result.has([source]) }
  claim every first in 0..sources.size {
    every second in first + 1..sources.size { result.has([sources[first], sources[second]]) }
  }

  claim every group in result { is_drawn_from(group, sources) }
  claim if sources.all_distinct(source => source.id) { result.all_distinct(group => lineup(group)) }

  var groups = List<List<Source>>()
  for at, first in sources {
    invariant every group in groups {
      group.size > 0 and sources[..at].any(it => it.id == group[0].id)
    }

    groups.push([first])
    for later in at + 1..sources.size {
      invariant every group in groups {
        group.size > 0
          and (sources[..at].any(it => it.id == group[0].id)
            or (group[0].id == first.id and sources[..later].any(it => it.id == group.last()?.id)))
      }

      groups.push([first, sources[later]])
    }
  }

  groups
}

// The best fit comes first. A tie goes to a single source, then to whichever explains more, then
// to whichever has fewer false alarms, which a rounded fit can hide, and then to the least change.
spec fn beats(one: Candidate, other: Candidate) -> Bool {
  if one.tally.fit() != other.tally.fit() { return one.tally.fit() > other.tally.fit() }
  if one.members.size != other.members.size { return one.members.size < other.members.size }
  if one.tally.explained != other.tally.explained {
    return one.tally.explained > other.tally.explained
  }

  if one.tally.false_alarms != other.tally.false_alarms {
    return one.tally.false_alarms < other.tally.false_alarms
  }

  one.change < other.change
}

spec fn is_best_first(candidates: [Candidate]) -> Bool {
  every later in 0..candidates.size {
    every earlier in 0..later { not beats(candidates[later], candidates[earlier]) }
  }
}

// It does better on one count and no worse on the other, without needing more sources.
spec fn is_plainly_better(one: Candidate, other: Candidate) -> Bool {
  one.members.size <= other.members.size
    and one.tally.explained >= other.tally.explained
    and one.tally.false_alarms <= other.tally.false_alarms
    and one.tally != other.tally
}

proof fn plainly_better_beats(one: Candidate, other: Candidate) {
  require one.tally.explained + one.tally.unexplained
    == other.tally.explained + other.tally.unexplained
  claim if is_plainly_better(one, other) { beats(one, other) }
}

pub fn rank(sources: [Source], marks: Marks) -> List<Candidate> {
  spec complaints = marks.count((_, mark) => mark == :disturbed)
  claim every it in result { it.tally.explained + it.tally.unexplained == complaints }
  claim every it in result { it.tally == evidence.tally(it.as_fitted(), marks) }
  claim every group in singles_and_pairs(sources) {
    any it in result { identical(it.as_set(), group) }
  }

  claim every it in result { is_best_fit(it.as_fitted(), it.as_set(), marks) }
  claim every it in result { it.change == total_change(it.as_fitted(), it.as_set()) }

  // Fitting never second-guesses a measurement, or does worse than the settings.
  claim every it in result {
    if it.is_measured() { identical(it.as_fitted(), it.as_set()) and it.change == 0 }
  }

  claim every it in result { it.tally.fit() >= evidence.tally(it.as_set(), marks).fit() }

  // No source is paired with itself, and no candidate comes twice.
  claim every it in result { is_drawn_from(it.as_set(), sources) }
  claim if sources.all_distinct(source => source.id) {
    result.all_distinct(it => lineup(it.as_set()))
  }

  claim is_best_first(result)

  // However fits are worked out and rounded, nobody is sent to the worse of two suspects first.
  claim every later in 0..result.size {
    every earlier in 0..later { not is_plainly_better(result[later], result[earlier]) }
  }

  var candidates = singles_and_pairs(sources).map(group => fitting.fit(group, marks))
  candidates.sort_by(
    it => (-it.tally.fit(), it.members.size, -it.tally.explained, it.tally.false_alarms, it.change)
  )
  prove every later in 0..candidates.size {
    every earlier in 0..later {
      not is_plainly_better(candidates[later], candidates[earlier])
    }
  } by {
    plainly_better_beats(candidates[later], candidates[earlier])
  }

  candidates
}

// Two free loudnesses can nearly always gain a point or two, so such a pair has to gain this many.
pub const pair_margin = 10

spec fn earns_its_place(candidate: Candidate, ranked: [Candidate]) -> Bool {
  if candidate.members.size == 1 { return true }
  is_fitted = any member in candidate.members { not member.source.is_measured }
  if is_fitted and any it in ranked { it.members.size == 1 and it.tally.explained > 0 } {
    return every it in ranked {
      if it.members.size == 1 { candidate.tally.fit() >= it.tally.fit() + 10 }
    }
  }

  every single in ranked {
    if single.members.size == 1
        and candidate.members.any(it => it.source.id == single.members[0].source.id) {
      candidate.tally.fit() > single.tally.fit()
    }
  }
}

// Leaves out each pair that fits no better than one of its sources does alone. Otherwise the top of
// the ranking would be the real culprit, paired in turn with every harmless machine. A pair with an
// unmeasured source has to beat every single source that explains anything, by the margin.
pub fn shortlist(ranked: [Candidate]) -> List<Candidate> {
  claim identical(result, ranked.filter(it => earns_its_place(it, ranked)))

  // Whatever is left out, something that fits as well is still there, or nearly so if it's fitted.
  claim every it in ranked {
    any kept in result {
      kept.tally.fit() >= it.tally.fit() - if it.is_measured() { 0 } else { 9 }
    }
  }

  singles = ranked.filter(it => it.members.size == 1)
  prove every it in ranked {
    earns_its_place(it, ranked)
      == (it.members.size == 1 or singles.all(single => not outdoes(single, it)))
  }

  ranked.filter(it => it.members.size == 1 or singles.all(single => not outdoes(single, it)))
}

fn outdoes(single: Candidate, pair: Candidate) -> Bool {
  if not pair.is_measured() and single.tally.explained > 0 {
    return single.tally.fit() + pair_margin > pair.tally.fit()
  }

  pair.ids().has(single.members[0].source.id) and single.tally.fit() >= pair.tally.fit()
}

// The best candidate on the shortlist, if any explains anything at all.
pub fn leader(ranked: [Candidate]) -> Candidate? {
  claim (result is none) == every it in ranked { it.tally.explained == 0 }
  claim if result is some(best) {
    best.tally.explained > 0 and any it in ranked { identical(it, best) }
  }

  // Only a pair with an unmeasured source is ever passed over, and only for want of the margin.
  claim if is_best_first(ranked) and result is some(best) {
    every it in ranked {
      if beats(it, best) {
        it.members.size != 1 and not it.is_measured() and any single in ranked {
          single.members.size == 1 and it.tally.fit() < single.tally.fit() + 10
        }
      }
    }
  }

  shortlist(ranked).first_where(candidate => candidate.tally.explained > 0)
}

// The verdict and the table never disagree.
pub proof fn the_leader_tops_the_shortlist(ranked: [Candidate]) {
  require is_best_first(ranked)
  claim if leader(ranked) is some(best) { identical(shortlist(ranked).first(), some(best)) }
}
