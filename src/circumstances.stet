// The things in a household's records that the old version can't allow for. They help a caseworker
// to see why the versions differ, and decide nothing.
import time
import ./account { Account }
import ./round { Round }

pub table Circumstance | label: Str {
  partial_fill         | "partial fill"
  late_slip            | "late slip"
  absence              | "absence"
  reading              | "reading"
}

// Looks back as far as the last fill but one, since that's what the old version learned most from.
pub fn recent(account: Account, round: Round) -> List<Circumstance> {
  arrived = account.slips.values().filter(slip => slip.received <= round.date)
  fills = arrived.filter(slip => slip.fill == :full).map(slip => slip.delivered).sorted()
  since = fills.get(fills.size - 2) else account.household.opened
  slips = arrived.filter(slip => slip.delivered >= since)
  Circumstance.all.filter(circumstance => match circumstance {
    :partial_fill => slips.any(slip => slip.fill == :partial)
    :late_slip => slips.any(slip => time.days_between(slip.delivered, slip.received) > 1)
    :absence => account.absences.any(away => away.first_day < round.date and away.last_day >= since)
    :reading => account.was_read_between(since, round.date)
  })
}
