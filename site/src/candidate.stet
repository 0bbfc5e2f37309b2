// A source, or a pair of sources, that's put forward to explain the complaints.
import ./evidence { Tally }
import ./source { Loudness, Source }

// `source` is as the casebook has it. If it's measured, it's fitted at its setting.
pub data Member { source: Source, fitted_loudness: Loudness }

pub fn Member.as_fitted(self) -> Source { Source { ..@source, loudness: @fitted_loudness } }

// The tally is at the fitted loudnesses, which are `change` decibels from the settings in all.
pub data Candidate { members: List<Member>, change: Int, tally: Tally }

pub fn Candidate.as_set(self) -> List<Source> { @members.map(member => member.source) }

pub fn Candidate.as_fitted(self) -> List<Source> { @members.map(member => member.as_fitted()) }

pub fn Candidate.ids(self) -> List<Int> { @members.map(member => member.source.id) }

pub fn Candidate.name(self) -> Text { @members.map(member => member.source.name).join(" + ") }

pub fn Candidate.is_measured(self) -> Bool { @members.all(member => member.source.is_measured) }
