// The C side of legacy.stet. It only converts values: the arithmetic is all in legacy/.
// files: legacy
// cc: -Ilegacy legacy/oilcast.c
#include "oilcast.h"
#include "stet.h"

static IntList legacy_degree_day_totals(TemperaturesList days) {
  IntList totals = {0};
  long total = 0;
  stet_push(&totals, total);
  for (size_t i = 0; i < days.size; i++) {
    total = oc_add_day(total, days.data[i].high, days.data[i].low);
    stet_push(&totals, total);
  }
  return totals;
}
