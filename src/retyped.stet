// The search for one slip that was entered twice, under numbers that share only their digits.
import time { Date }
import ./account { Account, Gallons }
import ./spelling { digits_of }

pub spec fn has_no_retyped_slip(account: Account) -> Bool {
  every number, slip in account.slips {
    every other_number, other in account.slips {
      if slip.delivered == other.delivered
          and slip.gallons == other.gallons
          and number != other_number {
        digits_of(number) is none or digits_of(number) != digits_of(other_number)
      }
    }
  }
}

// Returns the numbers of two slips that seem to be one, in the order that they were filed.
pub fn find_retyped_slip(account: Account) -> (Text, Text)? {
  claim (result is none) == has_no_retyped_slip(account)

  var numbers = Map<(Date, Gallons, Text), Str>()
  for number, slip in account.slips {
    invariant every seen, filed in account.slips {
      if not _rest.has(seen) and digits_of(seen) is some(digits) {
        numbers.get((filed.delivered, filed.gallons, digits)) == seen
      }
    }

    invariant every key, seen in numbers {
      account.slips.get(seen) is some(filed)
        and digits_of(seen) is some(digits)
        and key == (filed.delivered, filed.gallons, digits)
    }

    digits = digits_of(number) else continue
    first = numbers.get_or_insert((slip.delivered, slip.gallons, digits), number)
    if first != number { return (first, number) }
  }

  none
}
