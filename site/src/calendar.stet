// Which night the page is showing.
import locale
import time { Date }
import ./clock
import ./store

pub var night = store.book.last_painted_night() else clock.tonight

pub fn name(date: Date) -> Text {
  "{locale.date(date, :short_weekday)}, {locale.date(date, :month_and_day)}"
}
