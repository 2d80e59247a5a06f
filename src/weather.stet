// Running totals of degree days. This is the part of the C module that's kept, and both versions
// read the cold from here.
import time { Date }
import ./legacy { Legacy, Temperatures }

// `totals[n]` is the cold of the n days that begin with `first`. The `where` checks what C returns.
pub type Weather { pub readonly first: Date, totals: List<Size> }
  where totals.size > 0 and totals.is_sorted()

// The C module's total on the morning that's `later` days after `date`.
pub spec fn Weather.total_at(self, date: Date, later: Int) -> Int {
  @totals.get(time.days_between(@first, date) + later) else 0
}

pub fn Weather.new(first: Date, days: [Temperatures]) -> Weather {
  claim result.first == first
  claim any Legacy.degree_day_totals(given) returned totals {
    given == days and totals == result.totals
  }

  Weather { first, totals: Legacy.degree_day_totals(days) }
}

pub proof fn Weather.totals_never_fall(self, date: Date, length: Int) {
  require 0 <= time.days_between(@first, date)
    and time.days_between(@first, date) + length < @totals.size

  claim every later in 0..=length {
    @total_at(date, 0) <= @total_at(date, later) <= @total_at(date, length)
  }
}

// Whether the total is known on this morning, as it still is on the one after the last day.
pub fn Weather.reaches(self, date: Date) -> Bool {
  0 <= time.days_between(@first, date) < @totals.size
}

pub fn Weather.total_before(self, date: Date) -> Size {
  require @reaches(date)

  claim result == @total_at(date, 0)

  @totals[time.days_between(@first, date)]
}

// Returns the degree days of each day from `start` up to, but not including, `end`.
pub fn Weather.each_day(self, start: Date, end: Date) -> List<Size> {
  require @reaches(start) and @reaches(end) and start <= end

  claim result.size == time.days_between(start, end)
  claim every at, cold in result { cold == @total_at(start, at + 1) - @total_at(start, at) }

  offset = time.days_between(@first, start)
  List.filled_by(
    time.days_between(start, end),
    day => Size(@totals[offset + day + 1] - @totals[offset + day]),
  )
}
