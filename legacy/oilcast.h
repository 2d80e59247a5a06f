/* oilcast: the office's older heating oil forecaster. Plain C89, with no state of its own. */
#ifndef OILCAST_H
#define OILCAST_H

/* Returns a running total of degree days, after one more day with this high and low in Fahrenheit.
   A day adds the degrees by which its mean, rounded half up, is below 65. */
long oc_add_day(long total, int high, int low);

/* Oil is in tenths of a gallon. There are no dates: a time is the running total of degree days. */
struct oc_account {
    long tank;
    long level;    /* the oil in the tank at level_at */
    long level_at;
    long k_factor; /* hundredths of a degree day for each gallon, and above 0 */
};

/* Posts a delivery of more than 0, and learns the K-factor from it. This was written for a route on
   which the driver filled every tank and brought the slips back that night. So it takes the tank to
   be full now, and the oil delivered to be what was burned since the last posting. */
void oc_post(struct oc_account *account, long now, long delivered);

long oc_level(const struct oc_account *account, long now);

/* Returns the time at which the tank will be empty. */
long oc_empty_at(const struct oc_account *account);

/* A delivery is due at a quarter of a tank, whatever weather is coming. */
int oc_is_due(const struct oc_account *account, long now);

#endif
