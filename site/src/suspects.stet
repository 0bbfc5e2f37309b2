// The ranking, as a table from which to pick the candidate that the page shows.
import fields
import extra/data_table { Query }
import widgets/tabs
import ./candidate { Candidate }
import ./edits
import ./inquiry
import ./store

const rows_per_page = 10

table Selection | label: Str  | when_empty: Str {
  shortlist     | "Shortlist" | "Add a source to rank it."
  singles       | "Singles"   | "Add a source to rank it."
  pairs         | "All pairs" | "A pair takes two sources."
}

fn Selection.candidates(self) -> List<Candidate> {
  match self {
    :shortlist => inquiry.shortlist
    :singles => inquiry.ranked.filter(it => it.members.size == 1)
    :pairs => inquiry.ranked.filter(it => it.members.size == 2)
  }
}

data Line {
  ids: List<Int>,
  name: Text,
  loudnesses: Text,
  fit: Int,
  explained: Int,
  unexplained: Int,
  false_alarms: Int,
}

Line is fields.Fields

fn line_for(candidate: Candidate) -> Line {
  tally = candidate.tally
  Line {
    ids: candidate.ids(),
    name: candidate.name(),
    loudnesses: fitted_loudnesses(candidate),
    fit: tally.fit(),
    explained: tally.explained,
    unexplained: tally.unexplained,
    false_alarms: tally.false_alarms,
  }
}

// A source is named only if its partner is measured, and so has no figure here.
fn fitted_loudnesses(candidate: Candidate) -> Text {
  unmeasured = candidate.members.filter(member => not member.source.is_measured)
  first = unmeasured.first() else return ""
  figures = "at {unmeasured.map(member => "{member.fitted_loudness}").join(" and ")} dB"
  if unmeasured.size == candidate.members.size { return figures }
  "with {first.source.name} {figures}"
}

live columns = [
  data_table.column("name", "Suspect", cell_class: "wrap"),
  data_table.column("fit", "Fit"),
  data_table.column("explained", "Explains"),
  data_table.column("unexplained", "Misses"),
  data_table.column("false_alarms", "False alarms"),
]

pub view Suspects() {
  var selection = Selection.shortlist

  <section class="panel suspects">
    <header>
      <h2>"Ranking"</h2>
      <tabs.Tabs
        id="ranking"
        aria-label="What to rank"
        items={Selection.all}
        selected={@selection}
        on.select={@selection = value}
      >
        view label(tab) { {tab.label} }
      </tabs.Tabs>
    </header>
    <tabs.Panel id="ranking"><Ranking key={@selection} selection={@selection}/></tabs.Panel>
    if store.book.sources.any(source => source.is_measured) {
      <button class="small treat-all" on.click={edits.treat_all_as_unmeasured()}>
        "Treat all as unmeasured"
      </button>
    }
  </section>
}

view Ranking(selection: Selection) {
  var query = Query { page_size: rows_per_page }

  live lines = selection.candidates().map(line_for)
  live table = data_table.table(
    @lines,
    line => line.ids.map(id => "{id}").join("+"),
    @columns,
    @query,
    on.query: @query = value,
  )

  <data_table.Table
    table={@table}
    label="Suspects by fit"
    empty={selection.when_empty}
    cards={false}
  >
    view cell(line, field) {
      match field {
        "name" => <Name line={line}/>
        "fit" => <span class="fit" style.--fit="{line.fit}%">"{line.fit}%"</span>
        else => "{@table.cell_text(line, field)}"
      }
    }
  </data_table.Table>
  if @lines.size > rows_per_page { <data_table.Footer table={@table} class="paging"/> }
}

view Name(line: Line) {
  <button
    class="plain row-link"
    aria-current={inquiry.candidate?.ids() == line.ids}
    on.click={inquiry.pick(line.ids)}
  >
    {line.name}
  </button>
  if not line.loudnesses.is_empty() { <small class="fitted">{line.loudnesses}</small> }
}
