/* oilcast: the office's older heating oil forecaster. Plain C89, with no state of its own. */
#ifndef OILCAST_H
#define OILCAST_H

/* Returns a running total of degree days, after one more day with this high and low in Fahrenheit.
   A day adds the degrees by which its mean, rounded half up, is below 65. */
long oc_add_day(long total, int high, int low);

#endif
