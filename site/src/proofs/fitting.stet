// The lemmas that tie the counts which a survey makes for each pair of loudnesses to
// `evidence.tally`.
part of fitting

spec fn count_at(stays: [Reach], loudness: Int, partner_loudness: Loudness) -> Int {
  stays.count(it => it.loudness_needed(partner_loudness) == loudness)
}

spec fn count_within(stays: [Reach], loudness: Int, partner_loudness: Loudness) -> Int {
  stays.count(it => it.loudness_needed(partner_loudness) <= loudness)
}

spec fn count_reached(
  entries: [MapEntry<Stay, Mark>],
  mark: Mark,
  group: [Source],
  loudness: Loudness,
  partner_loudness: Loudness,
) -> Int {
  require 1 <= group.size <= 2

  entries.count(
    it => it.value == mark and reach_to(it.key, group).loudness_needed(partner_loudness) <= loudness
  )
}

// It counts just as the whole of the marks would, at any loudnesses up to these.
spec fn stands_for(
  stays: [Reach],
  entries: [MapEntry<Stay, Mark>],
  mark: Mark,
  group: [Source],
  loudest: Loudness,
  partner_loudest: Loudness,
) -> Bool {
  require 1 <= group.size <= 2

  every loudness: Loudness {
    every partner_loudness: Loudness {
      if loudness <= loudest and partner_loudness <= partner_loudest {
        count_within(stays, loudness, partner_loudness)
          == count_reached(entries, mark, group, loudness, partner_loudness)
      }
    }
  }
}

spec fn Leeway.has(self, loudness: Loudness) -> Bool { @softest <= loudness <= @loudest }

spec fn Survey.trial_at(self, loudness: Loudness, partner_loudness: Loudness) -> Trial {
  opaque

  @trial(
    loudness,
    partner_loudness,
    count_within(@disturbed, loudness, partner_loudness),
    count_within(@quiet, loudness, partner_loudness),
  )
}

spec fn Survey.allows(self, trial: Trial) -> Bool {
  @leeway.has(trial.loudness)
    and @partner_leeway.has(trial.partner_loudness)
    and trial == @trial_at(trial.loudness, trial.partner_loudness)
}

spec fn Survey.is_of(self, group: [Source], marks: Marks) -> Bool {
  1 <= group.size <= 2
    and @complaints == marks.count((_, mark) => mark == :disturbed)
    and stands_for(
      @disturbed,
      marks.entry_list(),
      :disturbed,
      group,
      @leeway.loudest,
      @partner_leeway.loudest,
    )
    and stands_for(
      @quiet,
      marks.entry_list(),
      :quiet,
      group,
      @leeway.loudest,
      @partner_leeway.loudest,
    )
}

// These are the group's sources, in order, at any loudnesses.
spec fn is_retuned(tried: [Source], group: [Source]) -> Bool {
  tried.size == group.size and every at, source in group {
    identical(tried[at], Source { ..source, loudness: tried[at].loudness })
  }
}

spec fn partner_loudness_in(tried: [Source]) -> Loudness {
  if tried.size == 2 { tried[1].loudness } else { min_loudness }
}

proof fn the_table_adds_up_power(level: Int, partner_level: Int) {
  require level <= max_loudness, partner_level <= max_loudness
  claim (sound.power(level) + sound.power(partner_level) >= sound.power(disturbing_level))
    == (partner_level >= disturbing_level or level >= level_needed(partner_level))
}

proof fn reached_means_loud(stay: Stay, tried: [Source], group: [Source]) {
  require 1 <= group.size <= 2, is_retuned(tried, group)

  spec reach = reach_to(stay, group)
  spec partner_loudness = partner_loudness_in(tried)
  claim (reach.loudness_needed(partner_loudness) <= tried[0].loudness)
    == source.would_disturb(tried, stay.room, stay.night)

  spec (level, partner_level) =
    (tried[0].loudness - reach.loss, partner_loudness - reach.partner_loss)

  // A source that's off, or too far away, has the total loss, and so no power.
  prove tried[0].power_at(stay.room.spot(), stay.night) == sound.power(level)

  // The same goes for its partner.
  prove if group.size == 2 {
    tried[1].power_at(stay.room.spot(), stay.night) == sound.power(partner_level)
  }

  the_table_adds_up_power(level, partner_level)
}

proof fn the_counts_agree(
  entries: [MapEntry<Stay, Mark>],
  mark: Mark,
  tried: [Source],
  group: [Source],
) {
  require 1 <= group.size <= 2, is_retuned(tried, group)
  claim count_reached(entries, mark, group, tried[0].loudness, partner_loudness_in(tried))
    == evidence.count_loud(entries, mark, tried)

  prove every it in entries {
    (reach_to(it.key, group).loudness_needed(partner_loudness_in(tried)) <= tried[0].loudness)
      == source.would_disturb(tried, it.key.room, it.key.night)
  } by {
    reached_means_loud(it.key, tried, group)
  }
}

proof fn a_trial_is_true(found: Survey, tried: [Source], group: [Source], marks: Marks) {
  require found.is_of(group, marks), is_retuned(tried, group)
  require found.leeway.has(tried[0].loudness), found.partner_leeway.has(partner_loudness_in(tried))

  spec trial = found.trial_at(tried[0].loudness, partner_loudness_in(tried))
  claim trial.loudness == tried[0].loudness and trial.partner_loudness == partner_loudness_in(tried)
  claim trial.tally == evidence.tally(tried, marks)
  claim trial.change
    == (trial.loudness - found.leeway.favored).abs()
      + (trial.partner_loudness - found.partner_leeway.favored).abs()

  // One count is of the explained complaints, and the other of the false alarms.
  the_counts_agree(marks.entry_list(), :disturbed, tried, group)
  the_counts_agree(marks.entry_list(), :quiet, tried, group)
}
