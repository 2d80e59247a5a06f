// The lemma that lets `compare` skip its what-if forecasts for a home with no readings.
part of review

proof fn leaving_out_nothing_changes_nothing(account: Account, weather: Weather, round: Round) {
  require account.readings.is_empty(), account.household.opened <= round.date

  claim if new_version.forecast(account, weather, round) returns newer
      and new_version.forecast(account.without_readings(), weather, round) returns unread {
    unread == newer
  }

  claim if new_version.forecast(account, weather, round) returns newer
      and new_version.forecast(
        account.without_latest_reading(round.date),
        weather,
        round,
      ) returns earlier {
    earlier == newer
  }

  // No slip is late here. But that lemma covers any two accounts whose records differ in no more
  // than when their slips came, and so it covers an account and a copy with the same records.
  if account.without_readings() returns unread {
    new_version.arrival_changes_no_forecast(account, unread, weather, round)
  }

  if account.without_latest_reading(round.date) returns earlier {
    new_version.arrival_changes_no_forecast(account, earlier, weather, round)
  }
}
