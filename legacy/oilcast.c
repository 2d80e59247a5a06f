#include "oilcast.h"

#define BASE_TEMPERATURE 65

long oc_add_day(long total, int high, int low)
{
    int twice_the_cold = 2 * BASE_TEMPERATURE - high - low;

    return twice_the_cold > 0 ? total + twice_the_cold / 2 : total;
}
