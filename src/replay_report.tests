import ./replay { Need }
import ./review { Comparison }
import ./round { Forecast }
import ./samples { day, household, week_from }

fn outcome_where(older_lists: Bool, newer_lists: Bool) -> Outcome {
  older = Forecast { gallons: 60, k_factor: 5, dry_on: none, is_listed: older_lists }
  newer = Forecast { ..older, is_listed: newer_lists }
  home = Comparison { household: household(60), older, newer, circumstances: [] }
  Outcome {
    round: week_from(0),
    degree_days: 210,
    listed_by_older: 3,
    listed_by_newer: 4,
    reviewed: 2,
    needs: [Need { home, dry_on: day(4) }],
  }
}

fn last_row(printed: Str) -> Text {
  (printed.lines().last() else panic("something is always printed")).words().list().join(" ")
}

test "a household is highlighted whichever version leaves it waiting" {
  row = "2027-01-01 H1 Ames 2027-01-05"
  expect last_row(left_waiting([outcome_where(false, true)])) == "{row} by OLD yes"
  expect last_row(left_waiting([outcome_where(true, false)])) == "{row} by NEW yes"
  expect last_row(left_waiting([outcome_where(false, false)])) == "{row} by BOTH NO"
  expect left_waiting([outcome_where(true, true)]) == "Neither version left anyone waiting.\n"
}

test "each version's counts go in its own column" {
  outcomes = [outcome_where(false, true), outcome_where(false, true)]
  expect last_row(rounds(outcomes)) == "2027-01-01 210 3 4 2 1 1 0"
  expect summary(outcomes).lines() == [
    "A household needed oil before the next round 2 times.",
    "The old version missed 2, with 6 on its lists in all.",
    "The new version missed 0, with 8 on its lists in all.",
  ]
}

test "the calls of all the rounds are added up" {
  outcomes = [0, 1, 1203].map(calls => Outcome { ..outcome_where(true, true), calls })
  expect calls_made(outcomes[..1]) == "The office made 0 calls.\n"
  expect calls_made(outcomes[..2]) == "The office made 1 call.\n"
  expect calls_made(outcomes) == "The office made 1,204 calls.\n"
}
