// Which night the page is showing, and the week that it's in.
import locale
import time { Date }
import ./clock
import ./store

pub var night = opening_night()

// Weeks are counted back from tonight, so the latest one always ends with it.
pub live week = {
  days_left = (clock.tonight.day_number() - @night.day_number()).floor_mod(7)
  List.filled_by(7, at => days_left + at - 6).filter_map(days => @night.plus_days(days))
}

// A casebook from another time zone may have marks after tonight, which have to stay in reach.
pub live latest_night = max(clock.tonight, opening_night())

fn opening_night() -> Date { store.book.last_painted_night() else clock.tonight }

pub fn show(date: Date) { @night = date }

pub fn show_opening_night() { @night = opening_night() }

pub fn step(days: Int) {
  @night = min(@night.plus_days(days) else return, @latest_night)
}

pub fn name(date: Date) -> Text {
  day = locale.date(date, if date.year == clock.tonight.year { :month_and_day } else { :medium })
  "{locale.date(date, :short_weekday)}, {day}"
}

pub fn short_name(date: Date) -> Text {
  if date == clock.tonight { "Tonight" } else { "{locale.date(date, :short_weekday)} {date.day}" }
}
