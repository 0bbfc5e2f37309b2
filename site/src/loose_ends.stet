// The marks that the candidate on show gets wrong, night by night.
import icons { Icon }
import time { Date }
import ./calendar
import ./drafting
import ./evidence { Stay }
import ./gestures
import ./inquiry
import ./search
import ./source { Source }
import ./store

pub view LooseEnds() {
  live unexplained = evidence.stays_found(:unexplained, inquiry.sources_on_show, store.book.marks)
  live false_alarms = evidence.stays_found(:false_alarm, inquiry.sources_on_show, store.book.marks)

  <section class="panel" aria-label="Loose ends">
    <div class="loose-ends unexplained">
      if @unexplained.is_empty() {
        <h3>"Every complaint is explained."</h3>
      } else {
        <h3><span class="flag" aria-hidden="true">"?"</span>"Unexplained complaints"</h3>
        <ByNight stays={@unexplained}>
          view note(night) { {excuse(inquiry.sources_on_show, night)} }
        </ByNight>
        <button class="small" on.click={look_for_source()}>
          <Icon name={icons.locate_fixed}/>"Where else could it come from?"
        </button>
      }
    </div>
    if not @false_alarms.is_empty() {
      <div class="loose-ends false-alarms">
        <h3><span class="flag" aria-hidden="true">"!"</span>"False alarms"</h3>
        <ByNight stays={@false_alarms}>
          view note(_) { "Quiet, but should have heard it" }
        </ByNight>
      </div>
    }
  </section>
}

fn look_for_source() {
  guess = search.locate(inquiry.sources_on_show, store.book.marks, store.book.building)
  drafting.start_at(guess else panic("there's a guess whenever a complaint is unexplained"))
}

// Why these sources leave a complaint from this night unexplained.
fn excuse(sources: [Source], night: Date) -> Text {
  if sources.is_empty() { return "No source is marked" }
  if sources.all(source => source.is_active(night)) { return "Out of earshot" }
  reasons =
    sources.map(it => "{it.name} was {if it.is_active(night) { "out of earshot" } else { "off" }}")
  reasons.join(", and ")
}

view ByNight(stays: [Stay], note: view(Date)) {
  <ul>
    for night in Set.of(stays.map(stay => stay.night)).keys() key night.day_number() {
      <li>
        <span class="date">{calendar.name(night)}</span>
        <span class="rooms">
          for stay in stays if stay.night == night key stay.room.number() { <Chip stay={stay}/> }
          <small>note(night)</small>
        </span>
      </li>
    }
  </ul>
}

view Chip(stay: Stay) {
  fn visit() {
    calendar.show(stay.night)
    gestures.click_loose_end(stay.room)
  }

  <button
    class="plain stay"
    data-mark={store.book.marks.get(stay)}
    aria-label="Show {stay.room.number()} on {calendar.name(stay.night)}"
    on.click={visit()}
  >
    "{stay.room.number()}"
  </button>
}
