// The lemmas that tie the counts which `tune` keeps for each loudness to `evidence.tally`.
part of search

// The softest that the source could be, and still disturb this stay's room.
spec fn loudness_needed(source: Source, stay: Stay) -> Int {
  disturbing_level + source.loudness - source.decibels_at(stay.room.spot())
}

spec fn count_reached_at(
  loudness: Int,
  entries: [MapEntry<Stay, Mark>],
  mark: Mark,
  source: Source,
) -> Int {
  entries.count(
    it => it.value == mark
      and source.is_active(it.key.night)
      and loudness_needed(source, it.key) == loudness
  )
}

spec fn count_reached_by(
  loudness: Int,
  entries: [MapEntry<Stay, Mark>],
  mark: Mark,
  source: Source,
) -> Int {
  entries.count(
    it => it.value == mark
      and source.is_active(it.key.night)
      and loudness_needed(source, it.key) <= loudness
  )
}

proof fn one_step_louder(
  loudness: Int,
  entries: [MapEntry<Stay, Mark>],
  mark: Mark,
  source: Source,
) {
  claim count_reached_by(loudness, entries, mark, source)
    == count_reached_by(loudness - 1, entries, mark, source)
      + count_reached_at(loudness, entries, mark, source)
}

proof fn reached_means_loud(
  loudness: Loudness,
  entries: [MapEntry<Stay, Mark>],
  mark: Mark,
  source: Source,
) {
  claim count_reached_by(loudness, entries, mark, source)
    == evidence.count_loud(entries, mark, [Source { ..source, loudness }])
}

proof fn a_source_in_the_room_explains(stay: Stay, marks: Marks) {
  require marks.get(stay) == :disturbed

  spec source = unknown_at(stay.room.spot())
  claim tune(source, marks).tally.fit() > 0

  prove would_disturb([source], stay.room, stay.night)
  prove tally_at(source, min_loudness, marks).explained > 0
}
