// What an airline has agreed to rent, and at what prices.
import json { Json }

pub type Zone = near | remote
pub type Spaces = Int where 0 <= it <= 1_000_000
pub type Price = Int where 0 <= it <= 1_000_000_000  // in cents

// The spaces are shared by all lots. Only the overflow rate depends on where a car is.
pub data Terms is Json {
  spaces: Spaces,
  rent_cents_per_space: Price,  // for a month
  near_cents_per_day: Price,
  remote_cents_per_day: Price,
}

pub fn Terms.overflow_rate(self, zone: Zone) -> Price {
  match zone {
    :near => @near_cents_per_day
    :remote => @remote_cents_per_day
  }
}
