// The ranking of the saved casebook, and the candidate whose sound the page is showing.
import ./ranking
import ./store

pub live ranked = ranking.rank(store.book.sources, store.book.marks)
pub live leader = ranking.leader(@ranked)
pub live candidate = @leader
pub live suspects = @candidate?.sources else []
