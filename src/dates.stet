// Ranges of days, and which dates get a card.
import time { Date, DayNumber }

// The days from `first` to `last`, with both included.
pub data Days { first: DayNumber, last: DayNumber }

pub fn Days.has(self, day: Int) -> Bool { @first <= day <= @last }

pub type DayCount = Int where it >= 1, "has to be at least 1"

pub type BadDate = before_start(date: Date, start: Date) | past_the_calendar

pub BadDate is Shown {
  fn text(self) -> Text {
    match self {
      :before_start(date, start) => "{date} is before the rotation starts, on {start}"
      :past_the_calendar => "--days goes past the year 9999"
    }
  }
}

// Every day of the run that begins on `first` has a card.
spec fn has_cards(first: Date, days: Int, start: Date) -> Bool {
  last_date = Date { year: 9999, month: 12, day: 31 }
  start.day_number() <= first.day_number() <= last_date.day_number() - (days - 1)
}

// The day numbers that were asked for: `days` in a row from each of `firsts`.
pub spec fn days_asked(firsts: [Date], days: Int) -> [Int] {
  firsts.flat_map(first => range_list(first.day_number(), first.day_number() + days))
}

// Returns `days` dates in a row from each of `firsts`, in the order that they were asked for.
pub fn requested(firsts: [Date], days: DayCount, start: Date) -> List<Date> fails BadDate {
  claim succeeds == every first in firsts { has_cards(first, days, start) }
  claim if succeeds {
    result.map(date => Int(date.day_number())) == days_asked(firsts, days)
  }

  claim if fails :before_start(date, named) {
    firsts.has(date) and date.day_number() < start.day_number() and named == start
  }

  claim if fails :past_the_calendar {
    any first in firsts {
      first.day_number() >= start.day_number() and not has_cards(first, days, start)
    }
  }

  claim if succeeds {
    every date in result { date.day_number() >= start.day_number() }
  }

  var dates = List<Date>()
  for first in firsts {
    if first.day_number() < start.day_number() { fail BadDate.before_start(first, start) }
    last = first.plus_days(days - 1) else fail BadDate.past_the_calendar
    dates.append(first.through(last))
  }

  dates
}
