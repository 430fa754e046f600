// The plain version: the README's rules, done slowly and obviously. It shares only types with the
// package, and has no vectors, columns or indexes.

import fairprice {
  Amount, Appraisal, Comparable, Condition, Counts, GuideEntry, Listing, Phone, PriceRange, Ratio,
  Reason, Scope, SetAside, Strength, Suggestion,
}
import graph { UnionFind }
import text_search
import time { Date }
import unicode
import ./sample { Sample }

pub data Market { items: List<Item>, set_aside: List<SetAside> }

pub data Item { listing: Listing, converted_price: Amount, age_days: Int }

pub fn market(given: Sample) -> Market { market_by(given, same_items) }

// Comparing every pair of listings would take hours at full size, so this looks them up instead.
pub fn large_market(given: Sample) -> Market { market_by(given, linked_items) }

fn market_by(given: Sample, items: fn([Listing]) -> List<List<Int>>) -> Market {
  listings = given.listings.map(listing => Listing { ..listing, phone: folded(listing.phone) })
  var reasons = listings.map(listing => fault(listing, given))
  for group in items(listings) {
    var usable = group.filter(at => reasons[at] is none)
    usable.sort_by(at => (listings[at].posted, Int(listings[at].id), at))
    anchor = usable.last_where(at => not is_doubtful(listings[at].price))
    stands = usable.last_where(
      at => anchor is not some(other) or not is_joke_repost(listings[at], listings[other], given)
    )
    for at in usable {
      if at != stands { reasons[at] = :repost }
    }
  }

  var made = Market { items: [], set_aside: [] }
  for at, listing in listings {
    if reasons[at] is some(reason) {
      made.set_aside.push(SetAside { id: listing.id, reason })
    } else {
      converted_price = converted(listing, given) else panic("it has no fault")
      age_days = time.days_between(listing.posted, given.today)
      made.items.push(Item { listing, converted_price, age_days })
    }
  }

  made
}

fn is_joke_repost(listing: Listing, ordinary_one: Listing, given: Sample) -> Bool {
  [price, usual] = [listing, ordinary_one].map(
    one => i128((converted(one, given) else panic("it's usable")).units)
  ) else panic("there are two")
  is_doubtful(listing.price) and (price > 3 * usual or 3 * price < usual)
}

fn folded(phone: Phone) -> Phone {
  Phone {
    ..phone,
    family: fold(phone.family),
    model: fold(phone.model),
    region: fold(phone.region),
  }
}

pub fn fold(name: Str) -> Text { text_search.fold(unicode.trim(name)) }

fn fault(listing: Listing, given: Sample) -> Reason? {
  if listing.posted > given.today { return :future_dated }
  if time.days_between(listing.posted, given.today) > given.policy.max_age_days { return :stale }
  if is_placeholder(listing.price) { return :placeholder }
  if rate(listing.currency, listing.posted, given) is none { return :no_rate }
  if converted(listing, given) is some(price) and price > 0 { none } else { :out_of_range }
}

const counting = "12345678901234567890"

fn is_placeholder(price: Amount) -> Bool {
  digits = "{price.units / 100}"
  price < 2
    or (digits.size >= 4 and (digits == "1".repeat(digits.size) or counting.starts_with(digits)))
}

fn is_doubtful(price: Amount) -> Bool {
  digits = "{price.units / 100}"
  digits == "123" or (digits.size >= 3 and digits.bytes.all(digit => digit == digits[0]))
}

fn rate(currency: Str, date: Date, given: Sample) -> Ratio? {
  if currency == given.base { return 1 }
  recent = given.rates.filter(
    one => one.currency == currency
      and 0 <= time.days_between(one.date, date) <= given.rate_life_days
  )
  recent.max_by(one => one.date)?.per_base
}

fn converted(listing: Listing, given: Sample) -> Amount? {
  then = try rate(listing.currency, listing.posted, given)
  now = try rate(given.currency, given.today, given)
  Amount.units(try listing.price.units.mul_div(now.units, then.units, :half_even))
}

// Groups the listings' positions by item.
fn same_items(listings: [Listing]) -> List<List<Int>> {
  var groups = List<List<Int>>()
  for at, listing in listings {
    var merged: List<Int> = [at], others = List<List<Int>>()
    for group in take groups {
      if group.any(other => is_repost(listing, listings[other])) {
        merged.extend(group)
      } else {
        others.push(group)
      }
    }

    others.push(merged)
    groups = others
  }

  groups
}

fn linked_items(listings: [Listing]) -> List<List<Int>> {
  var items = UnionFind.new()
  var by_id = Map<Int, Size>(), by_fingerprint = Map<Str, Size>()
  var by_stock = Map<(Int, Text, Text, u16), Size>()
  for at, listing in listings {
    stock =
      (Int(listing.seller), listing.phone.family, listing.phone.model, listing.phone.storage_gb)
    _ = items.union(at, by_stock.get_or_insert(stock, at))
    _ = items.union(at, by_id.get_or_insert(Int(listing.id), at))
    if not listing.fingerprint.is_blank() {
      _ = items.union(at, by_fingerprint.get_or_insert(listing.fingerprint, at))
    }
  }

  labels = items.labels(listings.size)
  List.filled_by(listings.size, at => at).group_by(at => labels[at]).values()
}

fn is_repost(a: Listing, b: Listing) -> Bool {
  if a.id == b.id or (a.fingerprint == b.fingerprint and not a.fingerprint.is_blank()) {
    return true
  }

  a.seller == b.seller
    and a.phone.family == b.phone.family
    and a.phone.model == b.phone.model
    and a.phone.storage_gb == b.phone.storage_gb
}

data Ranked { item: Item, weight: Int }
data Weighted { item: Item, weight: Int, adjusted_price: Amount, level: Int, is_corrected: Bool }

pub fn Market.appraise(self, phone: Phone, given: Sample, max_strongest: Size = 5) -> Appraisal {
  wanted = folded(phone)
  values = values_for(wanted.family, given.guide)
  (_, country) = @ranked_in(:other_regions, wanted, given)
  agreed = Set.of(
    believed(country.filter_map(one => corrected(one, wanted, values)), given)
      .map(one => one.item.listing.id)
  )
  is_enough = agreed.size >= 3 * i128(given.policy.min_sellers)

  var counts = Counts {}
  for scope in Scope.all {
    (items, ranked) = @ranked_in(scope, wanted, given)
    is_checked = is_enough and scope is :exact | :older
    priced = ranked.filter_map(one => corrected(one, wanted, values))
    remaining = priced.filter(one => not is_checked or agreed.has(one.item.listing.id))
    used = believed(remaining, given)
    counts = Counts { items, sellers: ranked.size, used: used.size }
    if used.size >= given.policy.min_sellers {
      strongest = used.first_items(max_strongest).map(comparable)
      fence = standing_fence(remaining, given) else panic("some price was believed")
      var found = range(limited(used), fence)
      if given.policy.price_step is some(step) { found = stepped(found, step, used) }
      uncorrected = used.count(one => not one.is_corrected)
      return :suggested(Suggestion { range: found, scope, counts, uncorrected, strongest })
    }
  }

  :too_few_sellers(counts)
}

// Returns the number of items in a scope, and each seller's heaviest, with the strongest first.
fn Market.ranked_in(self, scope: Scope, wanted: Phone, given: Sample) -> (Size, List<Ranked>) {
  found = @items.filter(
    item => narrowest_scope(item, wanted, given) is some(needed) and Int(needed) <= Int(scope)
  )
  var ranked = found.map(item => Ranked { item, weight: weight(item, wanted, given) })
  ranked.sort_by(one => (one.weight, Int(one.item.listing.id)))
  ranked.reverse()

  var sellers = Set<Int>()
  ranked.retain(one => sellers.add(Int(one.item.listing.seller)))
  (found.size, ranked)
}

fn narrowest_scope(item: Item, wanted: Phone, given: Sample) -> Scope? {
  phone = item.listing.phone
  if phone.family != wanted.family or not are_near(phone.condition, wanted.condition) {
    return none
  }

  if phone.storage_gb > 2 * Int(wanted.storage_gb)
      or wanted.storage_gb > 2 * Int(phone.storage_gb) {
    return none
  }

  if phone.model != wanted.model { return :related_models }
  if phone.storage_gb != wanted.storage_gb { return :near_storage }
  if phone.condition != wanted.condition { return :near_condition }
  if phone.region != wanted.region { return :other_regions }
  if item.age_days > given.policy.fresh_days { :older } else { :exact }
}

fn are_near(a: Condition, b: Condition) -> Bool {
  a == b or (a != :for_parts and b != :for_parts and (a == :good or b == :good))
}

fn weight(item: Item, wanted: Phone, given: Sample) -> Int {
  phone = item.listing.phone
  var percent = 100
  if phone.region != wanted.region { percent = percent * 80 / 100 }
  if phone.condition != wanted.condition { percent = percent * 60 / 100 }
  if phone.storage_gb != wanted.storage_gb { percent = percent * 50 / 100 }
  if phone.model != wanted.model { percent = percent * 30 / 100 }
  halvings = F64(item.age_days) / F64(given.policy.half_life_days)
  percent * max(nearest(100.0 * (-halvings).exp2()), 1)
}

// The values that a family uses.
data Values { models: Map<Text, Int>, sizes: Map<u16, Int>, conditions: Map<Condition, Int> }

fn values_for(family: Str, guide: [GuideEntry]) -> Values {
  (own, general) = (values_under(family, guide), values_under(none, guide))
  Values {
    models: own.models,
    sizes: if own.sizes.is_empty() { general.sizes } else { own.sizes },
    conditions: if own.conditions.is_empty() { general.conditions } else { own.conditions },
  }
}

fn values_under(heading: Text?, guide: [GuideEntry]) -> Values {
  var found = Values { models: Map(), sizes: Map(), conditions: Map() }
  for entry in guide {
    match entry {
      :model(family, model, value) if fold(family) == heading => found.models[fold(model)] = value
      :storage(family, size, value) if family.map(name => fold(name)) == heading =>
        found.sizes[size] = value
      :condition(family, condition, value) if family.map(name => fold(name)) == heading =>
        found.conditions[condition] = value
      else => {}
    }
  }

  found
}

// Returns none if the price is corrected to zero, or past the largest amount.
fn corrected(one: Ranked, wanted: Phone, values: Values) -> Weighted? {
  phone = one.item.listing.phone
  Values { models, sizes, conditions } = values
  aspects = [
    (phone.model != wanted.model, models.get(wanted.model), models.get(phone.model)),
    (
      phone.storage_gb != wanted.storage_gb,
      sizes.get(wanted.storage_gb),
      sizes.get(phone.storage_gb),
    ),
    (
      phone.condition != wanted.condition,
      conditions.get(wanted.condition),
      conditions.get(phone.condition),
    ),
  ]

  var top = i128(one.item.converted_price.units), bottom = i128(1), is_corrected = true
  for (differs, my_value, its_value) in aspects {
    if not differs { continue }
    if my_value is some(mine) and its_value is some(its) {
      (top, bottom) = (top * mine, bottom * its)
    } else {
      is_corrected = false
    }
  }

  (whole, twice_left) = (top / bottom, 2 * (top % bottom))
  rounds_up = twice_left > bottom or (twice_left == bottom and whole % 2 == 1)
  adjusted_price = Amount.units(try Int.of(if rounds_up { whole + 1 } else { whole }))
  if adjusted_price == 0 { return none }
  Weighted {
    item: one.item,
    weight: one.weight,
    adjusted_price,
    level: level(adjusted_price),
    is_corrected,
  }
}

fn comparable(one: Weighted) -> Comparable {
  Listing { id, seller, .. } = one.item.listing
  Comparable {
    id,
    seller,
    converted_price: one.item.converted_price,
    adjusted_price: one.adjusted_price,
    weight: Strength.units(one.weight),
  }
}

fn level(price: Amount) -> Int { nearest(1024.0 * F64(price.units).log2()) }

fn nearest(x: F64) -> Int { x.round().to_int() else panic("it's a small number") }

fn lower_median(values: [Int]) -> Int { values.sorted()[(values.size - 1) / 2] }

data Fence { median: Int, deviation: Int }

fn fence_around(prices: [Weighted]) -> Fence {
  median = lower_median(prices.map(one => one.level))
  Fence { median, deviation: lower_median(prices.map(one => (one.level - median).abs())) }
}

fn ordinary(prices: [Weighted]) -> List<Weighted> {
  prices.filter(one => not is_doubtful(one.item.listing.price))
}

fn standing_fence(prices: [Weighted], given: Sample) -> Fence? {
  if ordinary(prices).is_empty() { return none }
  (first, second) = (fence_around(ordinary(prices)), fence_around(prices))
  half = F64(prices.size) / 2.0
  is_replaced = F64(inside(first, prices).size) < half
    and F64(inside(second, prices).size) > half
    and ordinary(inside(second, prices)).size >= given.policy.min_sellers
  if is_replaced { second } else { first }
}

fn believed(prices: [Weighted], given: Sample) -> List<Weighted> {
  inside(standing_fence(prices, given) else return [], prices)
}

fn inside(fence: Fence, prices: [Weighted]) -> List<Weighted> {
  Fence { median, deviation } = fence
  least = nearest((1024.0 * F64(1.5).log2()).ceil())
  reach = (deviation * 9 / 2).clamp(least, nearest(1024.0 * F64(3).log2()))
  prices.filter(one => (one.level - median).abs() <= reach)
}

// The prices have to be in order, with the heaviest first.
fn limited(take prices: List<Weighted>) -> List<Weighted> {
  if prices.size > 1 {
    limit = max(prices[1].weight, prices[1..].sum(one => one.weight) / 3)
    prices[0].weight = min(prices[0].weight, limit)
  }

  prices
}

fn range(used: [Weighted], fence: Fence) -> PriceRange {
  var center = fence.median, spread = max(fence.deviation * 3 / 2, 44)
  total = F64(used.sum(one => one.weight))
  for _ in 0..50 {
    limit = spread * 3 / 2
    pulled = used.map(one => (one.weight, (one.level - center).clamp(-limit, limit)))
    center += nearest(F64(pulled.sum(((w, d)) => w * d)) / total)
    spread = max(nearest(1.134 * (F64(pulled.sum(((w, d)) => w * d * d)) / total).sqrt()), 44)
  }

  prices = used.map(one => one.adjusted_price.units).sorted()
  PriceRange {
    low: rounded_price(center - spread, prices),
    price: rounded_price(center, prices),
    high: rounded_price(center + spread, prices),
  }
}

// A range is rounded only if its price's nearest multiple is within the prices. A low or a high
// whose own is outside them takes the next one in.
fn stepped(found: PriceRange, step: Amount, used: [Weighted]) -> PriceRange {
  size = i128(step.units)
  [low, price, high] = [found.low, found.price, found.high].map(
    figure => (2 * i128(figure.units) + size) / (2 * size) * size
  ) else panic("there are three")
  if not is_within(price, used) { return found }

  PriceRange {
    low: Amount.units(Int(if is_within(low, used) { low } else { low + size })),
    price: Amount.units(Int(price)),
    high: Amount.units(Int(if is_within(high, used) { high } else { high - size })),
  }
}

fn is_within(cents: i128, used: [Weighted]) -> Bool {
  used.any(one => one.adjusted_price.units <= cents)
    and used.any(one => one.adjusted_price.units >= cents)
}

fn rounded_price(at_level: Int, sorted_cents: [Int]) -> Amount {
  cents = (F64(at_level) / 1024.0).exp2()
  var step = 1.0
  while cents / step >= 1000.0 { step *= 10.0 }
  rounded = (cents / step).round() * step
  Amount.units(rounded.to_int_clamped(sorted_cents[0], sorted_cents[sorted_cents.size - 1]))
}
