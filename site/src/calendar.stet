// Today's date where the person is, and dates as they read and type them.
import locale
import time
import ./rules/logbook { Day }

pub var today = read_clock()

// The board is likely to be left open overnight.
task follow_the_clock {
  loop {
    await sleep(5m)
    refresh()
  }
}

// Timers stop while a computer sleeps, so this is also called before anything is given a date.
pub fn refresh() { @today = read_clock() }

fn read_clock() -> Day {
  day_of(locale.local_date(Clock.now())) else panic("this device's clock is wrong")
}

pub fn day_of(date: time.Date?) -> Day? { Day.of((try date).day_number()) }

pub fn date_of(day: Int) -> time.Date { time.Date.from_day_number(day) }

// A date that's far off gets its year, so that it can't be taken for this year's.
pub fn short(day: Int) -> Text {
  locale.date(date_of(day), if (day - @today).abs() < 180 { :month_and_day } else { :medium })
}
