// The ranking, as a table from which to pick the candidate that the page shows.
import fields
import extra/data_table { Query }
import widgets/tabs
import ./candidate { Candidate }
import ./edits
import ./inquiry
import ./store

const rows_per_page = 10

table Selection | label: Str  | when_empty: Str {
  shortlist     | "Shortlist" | "Add a source to rank it."
  singles       | "Singles"   | "Add a source to rank it."
  pairs         | "All pairs" | "A pair takes two sources."
}

fn Selection.candidates(self) -> List<Candidate> {
  match self {
    :shortlist => inquiry.shortlist
    :singles => inquiry.ranked.filter(it => it.members.size == 1)
    :pairs => inquiry.ranked.filter(it => it.members.size == 2)
  }
}

data RankingRow {
  ids: List<Int>,
  name: Text,
  loudnesses: Text,
  fit: Int,
  explained: Int,
  unexplained: Int,
  false_alarms: Int,
}

RankingRow is fields.Fields

fn row_for(candidate: Candidate) -> RankingRow {
  tally = candidate.tally
  RankingRow {
    ids: candidate.ids(),
    name: candidate.name(),
    loudnesses: fitted_loudnesses(candidate),
    fit: tally.fit(),
    explained: tally.explained,
    unexplained: tally.unexplained,
    false_alarms: tally.false_alarms,
  }
}

// A source is named only if its partner is measured, and so has no figure here.
fn fitted_loudnesses(candidate: Candidate) -> Text {
  unmeasured = candidate.members.filter(member => not member.source.is_measured)
  first = unmeasured.first() else return ""
  figures = "at {unmeasured.map(member => "{member.fitted_loudness}").join(" and ")} dB"
  if unmeasured.size == candidate.members.size { return figures }
  "with {first.source.name} {figures}"
}

live columns = [
  data_table.column("name", "Suspect", cell_class: "wrap"),
  data_table.column("fit", "Fit"),
  data_table.column("explained", "Explains"),
  data_table.column("unexplained", "Misses"),
  data_table.column("false_alarms", "False alarms"),
]

pub view RankingPanel() {
  var selection = Selection.shortlist

  <section class="panel suspects">
    <header>
      <h2>"Ranking"</h2>
      <tabs.Tabs
        id="ranking"
        aria-label="What to rank"
        items={Selection.all}
        selected={@selection}
        on.select={@selection = value}
      >
        view label(tab) { {tab.label} }
      </tabs.Tabs>
    </header>
    <tabs.Panel id="ranking"><RankingTable key={@selection} selection={@selection}/></tabs.Panel>
    if store.book.sources.any(source => source.is_measured) {
      <button class="small treat-all" on.click={edits.treat_all_as_unmeasured()}>
        "Treat all as unmeasured"
      </button>
    }
  </section>
}

view RankingTable(selection: Selection) {
  var query = Query { page_size: rows_per_page }

  live rows = selection.candidates().map(row_for)
  live table = data_table.table(
    @rows,
    row => row.ids.map(id => "{id}").join("+"),
    @columns,
    @query,
    on.query: @query = value,
  )

  <data_table.Table
    table={@table}
    label="Suspects by fit"
    empty={selection.when_empty}
    cards={false}
  >
    view cell(row, field) {
      match field {
        "name" => <Name row={row}/>
        "fit" => <span class="fit" style.--fit="{row.fit}%">"{row.fit}%"</span>
        else => "{@table.cell_text(row, field)}"
      }
    }
  </data_table.Table>
  if @rows.size > rows_per_page { <data_table.Footer table={@table} class="paging"/> }
}

view Name(row: RankingRow) {
  <button
    class="plain row-link"
    aria-current={inquiry.candidate?.ids() == row.ids}
    on.click={inquiry.pick(row.ids)}
  >
    {row.name}
  </button>
  if not row.loudnesses.is_empty() { <small class="fitted">{row.loudnesses}</small> }
}
