// The table of which sources were active on each night of the week that's showing.
import fields
import icons { Icon }
import time { Date }
import extra/data_table { Query }
import ./calendar
import ./drafting
import ./edits
import ./source { Source, max_sources }
import ./store
import ./symbols { KindIcon }

data SourceRow { id: Int }
SourceRow is fields.Fields

pub view Schedule() {
  live rows = store.book.sources.map(source => SourceRow { id: source.id })
  live columns = [data_table.column("source", "Source", has_data: false)]
    + calendar.week.map(night => night_column(night))
  live table =
    data_table.table(@rows, row => "{row.id}", @columns, Query { page_size: max_sources })

  <section class="panel schedule">
    <header>
      <hgroup>
        <h2>"What was running?"</h2>
        <p>"Untick the nights when a source was off. It can't explain any complaint from then."</p>
      </hgroup>
      <button disabled={drafting.is_open} on.click={drafting.start_new()}>
        <Icon name={icons.plus}/>"Add a source"
      </button>
    </header>
    <data_table.Table
      table={@table}
      label="Sources and their active nights"
      empty="Add each elevator, pump or bar that you suspect."
      cards={false}
      class="pin-first"
    >
      view cell(row, field) {
        source = store.book.source(row.id) else return
        if Date.parse(field) is some(night) {
          <Switch source={source} night={night}/>
        } else {
          <Name source={source}/>
        }
      }
    </data_table.Table>
  </section>
}

fn night_column(night: Date) -> data_table.Column {
  cell_class: HtmlName? = if night == calendar.night { "shown-night" } else { none }
  data_table.column("{night}", calendar.short_name(night), cell_class: cell_class, has_data: false)
}

view Name(source: Source) {
  <button
    class="plain source"
    aria-label="Change {source.name}"
    disabled={drafting.is_open}
    on.click={drafting.start_from(source)}
  >
    <KindIcon kind={source.kind}/>
    <span>
      <strong>{source.name}</strong>
      <small>"{source.whereabouts(store.book.building)} · {source.loudness} dB"</small>
      if not source.is_measured { <em>"Not measured"</em> }
    </span>
    <span class="pencil"><Icon name={icons.pencil}/></span>
  </button>
}

view Switch(source: Source, night: Date) {
  <input
    type="checkbox"
    aria-label="{source.name} active on {calendar.name(night)}"
    checked={source.is_active(night)}
    on.change={edits.set_active(source.id, night, checked)}
  />
}
