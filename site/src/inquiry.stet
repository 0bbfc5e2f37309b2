// The ranking of the saved casebook, and the candidate whose sound the page is showing.
import ./ranking
import ./store

// The ids of the sources that the person picked. Until they do, the page follows the leader.
var picked: List<Int> = []

pub live complaints = store.book.marks.count((_, mark) => mark == :disturbed)
pub live ranked = ranking.rank(store.book.sources, store.book.marks)
pub live shortlist = ranking.shortlist(@ranked)
pub live leader = ranking.leader(@ranked)

pub live candidate =
  @ranked.first_where(it => it.ids() == @picked) else @leader else @ranked.first()

pub live suspects = @candidate?.sources else []

pub fn pick(ids: [Int]) { @picked = ids }

pub fn follow_leader() { @picked = [] }
