// Runs every round of an invented winter through both versions, and judges their lists by the real
// tanks.
import time { Date }
import ./records { Records }
import ./review { Comparison, Version }
import ./ringing
import ./round { Round }
import ./winter { Winter }

// A household that would really have run dry before the next round, without a delivery.
pub data Need { home: Comparison, dry_on: Date }

pub fn Need.is_left_waiting_by(self, version: Version) -> Bool {
  not @home.forecast(version).is_listed
}

pub data Outcome {
  round: Round,
  degree_days: Int,
  listed_by_older: Size,
  listed_by_newer: Size,
  reviewed: Size,
  needs: List<Need>,
  calls: Size = 0,
}

pub fn Outcome.left_waiting_by(self, version: Version) -> Size {
  @needs.count(need => need.is_left_waiting_by(version))
}

// Takes a reading from each household to ring, and returns how many there were.
fn make_calls(edit office: Records, invented: Winter, round: Round) -> Size {
  var calls = 0
  for edit account in office.accounts {
    if ringing.call_for(account, office.weather, round) is none { continue }
    account.add_reading(round.date, invented.gauge(account.household, round.date)) catch _ {
      panic("a gauge shows no more than its tank, and nobody is rung on the day that they open")
    }

    calls += 1
  }

  calls
}

pub fn run(invented: Winter, is_ringing: Bool = false) -> List<Outcome> {
  var office = records.parse(invented.sheets) catch _ {
    panic("an invented winter's records are valid")
  }

  winter.rounds().map(round => {
    calls = if is_ringing { make_calls(edit office, invented, round) } else { 0 }
    comparisons = review.compare_all(office.accounts, office.weather, round)
    Outcome {
      round,
      degree_days: office.weather.each_day(round.date, round.next).sum(),
      listed_by_older: comparisons.count(home => home.older.is_listed),
      listed_by_newer: comparisons.count(home => home.newer.is_listed),
      reviewed: review.review_list(comparisons, round).size,
      needs: comparisons.filter_map(home => Need {
        home,
        dry_on: try invented.dry_on(home.household.id, round),
      }),
      calls,
    }
  })
}
