import time { Date }

// The trucks go out on `date`, and not again until `next`. So a household that's passed over needs
// enough oil for the days from `date` to the eve of `next`.
pub data Round { date: Date, next: Date } where date < next
