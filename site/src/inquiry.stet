// The ranking of the saved casebook, and the candidate whose sound the page is showing.
import ./candidate { Candidate }
import ./ranking
import ./store

// The candidate that the person picked, as it was then. Until they do, the page follows the leader.
var last_pick: Candidate? = none

pub live complaints = store.book.marks.count((_, mark) => mark == :disturbed)
pub live ranked = ranking.rank(store.book.sources, store.book.marks)
pub live shortlist = ranking.shortlist(@ranked)
pub live leader = ranking.leader(@ranked)
pub live doubt = @leader?.tally.doubt(store.book.marks)

// The name has to match too, since other sources can have the ids after an Undo, or in another
// case.
pub live picked =
  @ranked.first_where(it => it.ids() == @last_pick?.ids() and it.name() == @last_pick?.name())

pub live candidate = @picked else @leader else @ranked.first()
pub live sources_on_show = @candidate?.as_fitted() else []

pub fn pick(ids: [Int]) { @last_pick = @ranked.first_where(it => it.ids() == ids) }

pub fn follow_leader() { @last_pick = none }
