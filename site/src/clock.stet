// Which night it is now. A night has its evening's date.
import locale
import time { Date }

// Someone on the night shift still means the same night by "tonight" until this long after
// midnight.
const small_hours = 6h

pub var tonight = current_night()

fn current_night() -> Date {
  evening = Clock.now() - small_hours
  locale.local_date(evening) else time.date(evening)
}

// A front desk may leave the page open for days.
task keep_time {
  loop {
    await sleep(1m)
    @tonight = current_night()
  }
}
