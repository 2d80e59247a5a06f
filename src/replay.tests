import ./account { Id }
import ./new_version
import ./old_version
import ./sheet { Sheets }

test "the new version leaves far fewer waiting" {
  outcomes = run(winter.invent(each(1, 2, 3), 24))
  older = outcomes.sum(outcome => outcome.left_waiting_by(:older))
  newer = outcomes.sum(outcome => outcome.left_waiting_by(:newer))
  expect outcomes.size == 22 and newer * 2 < older
}

test "each round's counts are those of asking both versions about one household at a time" {
  invented = winter.invent(each(1, 2, 3), 24)
  is_ringing = each(false, true)
  var office = records.parse(invented.sheets), readings = "household,date,gallons\n"
  outcomes = run(invented, is_ringing)
  expect outcomes.map(outcome => outcome.round) == winter.rounds()
  for outcome in outcomes {
    round = outcome.round

    // This does as an office would, and types each answer into readings.csv.
    calls = ringing.calls(office.accounts, office.weather, round).filter(_ => is_ringing)
    for call in calls {
      readings += "{call.household.id},{round.date},{invented.gauge(call.household, round.date)}\n"
    }

    office = records.parse(Sheets { ..invented.sheets, readings })
    expect outcome.calls == calls.size

    var older_lists = 0, newer_lists = 0, reviewed = 0, older_misses = 0, newer_misses = 0
    var needs = List<(Id, Date)>()
    for account in office.accounts {
      older = old_version.forecast(account, office.weather, round)
      newer = new_version.forecast(account, office.weather, round)
      if older.is_listed { older_lists += 1 }
      if newer.is_listed { newer_lists += 1 }
      if older.dry_on is not none
          or newer.dry_on is not none
          or new_version.forecast(account.without_readings(), office.weather, round).dry_on
            is not none
          or new_version.forecast(
            account.without_latest_reading(round.date),
            office.weather,
            round,
          ).dry_on is not none
          or older.is_listed != newer.is_listed {
        reviewed += 1
      }

      dry_on = invented.dry_on(account.household.id, round) else continue
      needs.push((account.household.id, dry_on))
      if not older.is_listed { older_misses += 1 }
      if not newer.is_listed { newer_misses += 1 }
    }

    expect (outcome.listed_by_older, outcome.listed_by_newer) == (older_lists, newer_lists)
    expect outcome.reviewed == reviewed
    expect outcome.needs.map(need => (need.home.household.id, need.dry_on)) == needs
    expect outcome.left_waiting_by(:older) == older_misses
    expect outcome.left_waiting_by(:newer) == newer_misses
    expect outcome.degree_days
      == office.weather.total_before(round.next) - office.weather.total_before(round.date)
  }
}
