// Checks that a market of an unusual shape doesn't take far longer to prepare than its size calls
// for. Work that grows with the square of the size is several times over the limit.

import fairprice { Guide, GuideEntry, Listing, ListingId, Market, Policy, Rates, SellerId }
import random
import /tests/plain
import /tests/sample { Sample }

const size = 200_000

// Brazil has this many municipalities.
const towns = 5570

// Each takes one thing that the package groups, sorts or links by to an extreme.
type Twist =
  | own_family
  | own_model
  | own_region
  | many_towns
  | many_sizes
  | one_seller
  | only_shops
  | one_id
  | one_chain
  | mostly_doubtful
  | one_price

fn Twist.apply(self, edit listing: Listing, at: Int) {
  match self {
    // allow(slow-guard): a name is a few bytes.
    :own_family => listing.phone.family = "Family {at}"
    // allow(slow-guard): a name is a few bytes.
    :own_model => listing.phone.model = "Model {at}"
    :own_region => listing.phone.region = "Street {at}"
    :many_towns => listing.phone.region = "Town {at % towns}"
    :many_sizes => listing.phone.storage_gb = if at % 2 == 0 { 40_000 } else { u16.wrap(at) }
    :one_seller => listing.seller = SellerId(0)
    :only_shops => listing.seller = SellerId(at % 499)
    :one_id => listing.id = ListingId(0)
    :one_chain => (listing.id, listing.fingerprint) = (ListingId(at / 2), "{(at + 1) / 2}")
    :mostly_doubtful => {
      listing.price = if at % 10 < 6 { 444 } else if at % 10 == 6 { 400 } else { 5 }
      listing.currency = "USD"
    }
    :one_price => (listing.price, listing.currency) = (300, "USD")
  }
}

fn main() -> u8 {
  var rng = random.new(6)
  ordinary = Sample.random(edit rng, size, 1)

  // Timing the plain version makes the limit follow the speed of the machine.
  limit = time_of(() => plain.large_market(ordinary).set_aside.size) * 5

  rates = Rates.new(ordinary.base, ordinary.rates)
  settings = [
    ("no guide", Policy {}, Guide.empty()),
    ("a guide", Policy {}, Guide.new(huge_guide())),
    ("a step", Policy { price_step: 250_000 }, Guide.empty()),
  ]

  // It takes two twists to find a loop over one thing inside a loop over another.
  var is_in_time = true
  for turn, first in Twist.all {
    for second in Twist.all[turn..] {
      var given = copy ordinary
      for at, edit listing in given.listings {
        first.apply(edit listing, at)
        second.apply(edit listing, at)
      }

      for (label, policy, guide) in settings {
        // A step adds work for each region, among the lowest and highest prices.
        if policy.price_step is not none
            and first != :many_towns
            and second is not :many_towns | :one_price {
          continue
        }

        taken = time_of(
          () => Market.new(
            given.listings, rates, given.currency, given.today, policy, guide,
          ).set_aside.size
        )
        if taken > limit {
          Log.line("{first} with {second} and {label} took {taken}, and the limit is {limit}")
          is_in_time = false
        }
      }
    }
  }

  if not is_in_time { return 1 }
  Console.print("Every market was prepared in time.")
  0
}

// It has every storage size, and every model that a twist makes up.
fn huge_guide() -> List<GuideEntry> {
  sizes = List.filled_by(1 << 16, at => GuideEntry.storage(none, u16(at), 100_000 + at))

  // allow(slow-guard): a name is a few bytes.
  sizes + List.filled_by(size, at => GuideEntry.model("Family 0", "Model {at}", 100 + at % 50))
}

fn time_of<E>(work: fn() -> Size fails E) -> Duration fails E {
  start = Clock.monotonic()
  _ = work()
  Clock.monotonic() - start
}
