#include "oilcast.h"

#define BASE_TEMPERATURE 65

long oc_add_day(long total, int high, int low)
{
    int twice_the_cold = 2 * BASE_TEMPERATURE - high - low;

    return twice_the_cold > 0 ? total + twice_the_cold / 2 : total;
}

void oc_post(struct oc_account *account, long now, long delivered)
{
    if (now > account->level_at) {
        long seen = (now - account->level_at) * 1000 / delivered;

        /* One odd slip mustn't move the K-factor too far. */
        if (seen > account->k_factor * 2)
            seen = account->k_factor * 2;
        if (seen < account->k_factor / 2)
            seen = account->k_factor / 2;
        account->k_factor = (account->k_factor + seen + 1) / 2;
    }
    account->level = account->tank;
    account->level_at = now;
}

long oc_level(const struct oc_account *account, long now)
{
    long burned = (now - account->level_at) * 1000 / account->k_factor;

    return burned < account->level ? account->level - burned : 0;
}

long oc_empty_at(const struct oc_account *account)
{
    return account->level_at + account->level * account->k_factor / 1000;
}

int oc_is_due(const struct oc_account *account, long now)
{
    return oc_level(account, now) * 4 <= account->tank;
}
