// Sets the two versions side by side at one round, and picks the households to look at.
part proofs/review

import time { Date }
import ./account { Account, Household }
import ./circumstances { Circumstance }
import ./new_version
import ./old_version
import ./round { Forecast, Round }
import ./weather { Weather }

pub table Version | label: Str {
  older           | "old"
  newer           | "new"
}

pub data Comparison {
  household: Household,
  older: Forecast,
  newer: Forecast,
  circumstances: List<Circumstance>,
  has_unexplained_oil: Bool = false,  // Only a reading keeps the new version from a dry date.
}

pub fn Comparison.forecast(self, version: Version) -> Forecast {
  match version {
    :older => @older
    :newer => @newer
  }
}

pub fn Comparison.has_dry_date(self) -> Bool {
  @older.dry_on is not none or @newer.dry_on is not none
}

fn Comparison.is_dry_or_unexplained(self) -> Bool {
  claim result == (@older.dry_on is not none or @newer.dry_on is not none or @has_unexplained_oil)

  @has_dry_date() or @has_unexplained_oil
}

pub fn Comparison.needs_review(self) -> Bool {
  @is_dry_or_unexplained() or @older.is_listed != @newer.is_listed
}

// Gauges stick, so a reading mustn't hide a tank that the other records say will be dry.
fn runs_dry_with_fewer_readings(account: Account, weather: Weather, round: Round) -> Bool {
  runs_dry(account.without_readings(), weather, round)
    or runs_dry(account.without_latest_reading(round.date), weather, round)
}

fn runs_dry(account: Account, weather: Weather, round: Round) -> Bool {
  new_version.forecast(account, weather, round).dry_on is not none
}

pub fn compare(account: Account, weather: Weather, round: Round) -> Comparison {
  claim result.household == account.household
  claim result.newer == new_version.forecast(account, weather, round)
  claim any old_version.forecast(asked, cold, when) returned older {
    identical(asked, account) and cold == weather and when == round and older == result.older
  }

  // If it would run dry without its readings, or without just the latest, it has a dry date or is
  // marked for review. Nothing else marks it.
  claim if new_version.forecast(account.without_readings(), weather, round) returns unread {
    unread.dry_on is none or result.newer.dry_on is not none or result.has_unexplained_oil
  }

  claim if new_version.forecast(
    account.without_latest_reading(round.date),
    weather,
    round,
  ) returns earlier {
    earlier.dry_on is none or result.newer.dry_on is not none or result.has_unexplained_oil
  }

  claim if result.has_unexplained_oil {
    result.newer.dry_on is none
      and (new_version.forecast(account.without_readings(), weather, round).dry_on is not none
        or new_version.forecast(account.without_latest_reading(round.date), weather, round).dry_on
          is not none)
  }

  newer = new_version.forecast(account, weather, round)
  has_unexplained_oil = newer.dry_on is none
    and not account.readings.is_empty()
    and runs_dry_with_fewer_readings(account, weather, round)

  // A home with no readings is spared those forecasts, since they'd be the same as `newer`.
  proof if account.readings.is_empty() {
    leaving_out_nothing_changes_nothing(account, weather, round)
  }

  Comparison {
    household: account.household,
    older: old_version.forecast(account, weather, round),
    newer,
    circumstances: circumstances.recent(account, round),
    has_unexplained_oil,
  }
}

// Leaves out only the accounts that open after the round.
pub fn compare_all(accounts: [Account], weather: Weather, round: Round) -> List<Comparison> {
  claim every account in accounts {
    account.household.opened > round.date
      or result.any(found => found.household == account.household)
  }

  // Each has its own forecast from each version, for this weather and this round.
  claim every account in accounts {
    account.household.opened > round.date or any compare(asked, cold, when) returned found {
      identical(asked, account) and cold == weather and when == round and result.has(found)
    }
  }

  claim result.size == accounts.count(account => account.household.opened <= round.date)

  var comparisons = List<Comparison>()
  for account in accounts {
    if account.household.opened <= round.date { comparisons.push(compare(account, weather, round)) }
  }

  comparisons
}

fn Comparison.lasts_until(self, round: Round) -> Date {
  min(@older.dry_on else round.next, @newer.dry_on else round.next)
}

// The most urgent come first, going by whichever version is gloomier.
pub fn review_list(comparisons: [Comparison], round: Round) -> List<Comparison> {
  claim every home in comparisons {
    if home.older.dry_on is not none or home.newer.dry_on is not none { result.has(home) }
  }

  claim every home in comparisons {
    if home.has_unexplained_oil { result.has(home) }
  }

  // Nobody loses or gains a delivery by the change of version without being looked at.
  claim every home in comparisons {
    if home.older.is_listed != home.newer.is_listed { result.has(home) }
  }

  claim every home in result { comparisons.has(home) and home.needs_review() }

  comparisons
    .filter(home => home.needs_review())
    .sorted_by(home => (home.lasts_until(round), min(home.older.gallons, home.newer.gallons)))
}

// Drops households from the end of a review list, to bring it down toward `top`. Those with a dry
// date or unexplained oil always stay, so it can be left longer.
pub fn shortened(whole: [Comparison], top: Size) -> List<Comparison> {
  // However little time there is, nobody runs dry for having been left off.
  claim every home in whole {
    if home.older.dry_on is not none or home.newer.dry_on is not none or home.has_unexplained_oil {
      result.has(home)
    }
  }

  claim result.size == max(min(top, whole.size), whole.count(home => home.is_dry_or_unexplained()))

  // Nothing is changed or moved, and the others are only dropped from some place on.
  claim any place in 0..=whole.size {
    result == whole[..place] + whole[place..].filter(home => home.is_dry_or_unexplained())
  }

  var cut = whole.size, left = whole.size
  while cut > 0 and left > top {
    // `left` is how many would be shown if the cut were made here.
    invariant left == cut + whole[cut..].count(home => home.is_dry_or_unexplained())

    cut -= 1
    if not whole[cut].is_dry_or_unexplained() { left -= 1 }
  }

  whole[..cut] + whole[cut..].filter(home => home.is_dry_or_unexplained())
}
