// A week of nights to choose from, each with a summary of its paint.
import icons { Icon }
import time { Date }
import ./calendar
import ./evidence { Mark }
import ./store

pub view Week() {
  <div class="week" role="group" aria-label="Nights">
    <button class="ghost icon" aria-label="Earlier week" on.click={calendar.step(-7)}>
      <Icon name={icons.chevron_left}/>
    </button>
    for night in calendar.week key night.day_number() { <NightButton night={night}/> }
    <button
      class="ghost icon"
      aria-label="Later week"
      disabled={calendar.week.any(night => night >= calendar.latest_night)}
      on.click={calendar.step(7)}
    >
      <Icon name={icons.chevron_right}/>
    </button>
  </div>
}

view NightButton(night: Date) {
  live complaints = store.book.count_on(night, :disturbed)
  live summary = if store.book.is_painted(night) {
    "{@complaints} disturbed"
  } else {
    "not painted"
  }

  <button
    class="plain night"
    aria-label="{calendar.name(night)}: {@summary}"
    aria-pressed={night == calendar.night}
    on.click={calendar.show(night)}
  >
    <strong>{calendar.short_name(night)}</strong>
    <small class="wide-only">{@summary}</small>
    <span class="mix">
      for mark in Mark.all {
        <span data-mark={mark} style.flex-grow={store.book.count_on(night, mark)}></span>
      }
    </span>
  </button>
}
