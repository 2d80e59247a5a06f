// The C side of legacy.stet. It only converts values: the arithmetic is all in legacy/.
// files: legacy
// cc: -Ilegacy legacy/oilcast.c
#include "oilcast.h"
#include "stet.h"

_Static_assert(sizeof(long) == sizeof(int64_t), "the ranges in legacy.stet need a 64-bit long");

static IntList legacy_degree_day_totals(TemperaturesList days) {
  IntList totals = {0};
  long total = 0;
  stet_push(&totals, total);
  for (size_t i = 0; i < days.size; i++) {
    total = oc_add_day(total, days.data[i].high, days.data[i].low);
    stet_push(&totals, total);
  }
  return totals;
}

static Estimate legacy_estimate(Opening opening, PostingList postings, int64_t now) {
  struct oc_account account = {
    .tank = opening.tank.units,
    .level = opening.gallons.units,
    .level_at = opening.at,
    .k_factor = opening.k_factor.units,
  };
  for (size_t i = 0; i < postings.size; i++) {
    oc_post(&account, postings.data[i].at, postings.data[i].gallons.units);
  }
  return (Estimate){
    .gallons = {oc_level(&account, now)},
    .k_factor = {account.k_factor},
    .empty_at = oc_empty_at(&account),
    .is_due = oc_is_due(&account, now),
  };
}
