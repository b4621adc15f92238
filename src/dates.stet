// Works out which dates get a card.
import time { Date }

pub type DayCount = Int where it >= 1, "has to be at least 1"

pub type BadDate = before_start(date: Date, start: Date) | past_the_calendar

pub BadDate is Shown {
  fn text(self) -> Text {
    match self {
      :before_start(date, start) => "{date} is before the rotation starts, on {start}"
      :past_the_calendar => "--days goes past the year 9999"
    }
  }
}

// Returns `days` dates in a row from each of `firsts`, in the order that they were asked for.
pub fn requested(firsts: [Date], days: DayCount, start: Date) -> List<Date> fails BadDate {
  claim if succeeds {
    every date in result { date.day_number() >= start.day_number() }
  }

  var dates = List<Date>()
  for first in firsts {
    if first.day_number() < start.day_number() { fail BadDate.before_start(first, start) }
    last = first.plus_days(days - 1) else fail BadDate.past_the_calendar
    dates.append(first.through(last))
  }

  dates
}
