# fairprice
fairprice is a Stet package that tells a seller what to ask for a used phone. You give it a classifieds site's listings and some dated exchange rates. It leaves out the jokes, reposts and stale advertisements, and weights the rest by how recent they are and how like the seller's phone. It then suggests a price with a range around it, or refuses if too few sellers support one. It reads no clock, file or network.

## Pricing a phone
Add the package with `stet add PATH/TO/THIS/FOLDER local/fairprice`. Then make a `Market` from a day's listings, and ask it about as many phones as you like.

```stet
import local/fairprice { Amount, Listing, ListingId, Market, Phone, Rate, Rates, SellerId }
import time { Date }

fn main() {
  today = Date { year: 2027, month: 1, day: 8 }
  phone =
    Phone { family: "Galaxy A5x", model: "A54", storage_gb: 128, condition: :good, region: "Lima" }

  dollars: List<Amount> = [230, 240, 250, 260, 275, 1, 999_999]
  listings = List.filled_by(dollars.size, at => Listing {
    id: ListingId(at),
    seller: SellerId(at),
    phone,
    price: dollars[at],
    currency: "USD",
    posted: today,
  })

  rates = Rates.new("USD", [Rate { currency: "PEN", date: today, per_base: 3.75 }])
  market = Market.new(listings, rates, "PEN", today)
  match market.appraise(phone) {
    :suggested(found) => Console.print("Ask {found.range.low} to {found.range.high} soles.")
    :too_few_sellers(counts) => Console.print("Only {counts.used} sellers support a price.")
  }
}
```
That prints `Ask 876.00 to 1010.00 soles.` The listings at 1 and 999,999 dollars don't affect that range. For a fuller example, run `stet run demo/main.stet` in this folder.

### What you give it
| Call | What it does |
|-|-|
| `Rates.new(base, rates, max_age_days = 7)` | Keeps dated rates. It fails with `BadRate` if one isn't positive or contradicts another. For a single currency, `Rates.new("MXN", [])` is enough. |
| `Market.new(listings, rates, currency, today, policy, guide)` | Prepares one country's listings. The last two arguments are optional. It fails with `NoRate` if `currency` has no recent rate. |
| `market.appraise(phone, max_strongest = 5)` | Returns `:suggested` or `:too_few_sellers`. |

A phone's `condition` is `for_parts`, `worn`, `good` or `like_new`. Put models in one `family` only if they sell for similar prices, or your guide has them all. Families, models and regions match whatever their case, accents and outer spaces.

A listing may have a `fingerprint`, such as a hash of the phone's IMEI. It has to identify one physical phone, so don't take it from a stock photo. Check outside text with `Currency.of` and `Name.of`, since it's a panic to store a currency that isn't three capitals, or a blank family or model.

A `Policy` can change the defaults for `min_sellers` (5), `fresh_days` (30), `max_age_days` (90), `half_life_days` (30) and `price_step` (none).

### What you get back
| Part of a suggestion | What it is |
|-|-|
| `range` | The `price` to ask, with a `low` and a `high`. |
| `scope` | How far the search had to be broadened. |
| `counts.items` | The comparable phones in that scope. A reposted one counts once. |
| `counts.sellers` | The different sellers of those items, who each contribute one price. |
| `counts.used` | The prices that were believed, and so went into the range. |
| `uncorrected` | The prices used that still differ in model, storage size or condition, so that you can warn of a rough answer. |
| `strongest` | The heaviest comparables, each with its `weight`, its `converted_price`, and its `adjusted_price` after any guide's correction. |

A refusal has only the counts, which are those of the broadest scope.

`market.set_aside` lists the listings that no appraisal will use, each with the first of these reasons that applies.

| Reason | What it means |
|-|-|
| `future_dated` | It was posted after `today`. |
| `stale` | It's older than the policy's `max_age_days`. |
| `placeholder` | Its price is one that people type when they don't want to give a price. |
| `no_rate` | Its currency has no rate for its date. Watch for this, since it means a gap in your rates. |
| `out_of_range` | Its converted price rounds to nothing, or is past the largest amount. |
| `repost` | Another listing stands for the same item. |

## How a price is found
Each price is one of three kinds, by the number that was typed, without its cents.
- A **placeholder** is under 2, or has four or more digits like 1111 or 1234. It's never used.
- A **doubtful** price is 123, or any other row of three or more of one digit, such as 555 or 9,999. It may be a joke or an honest price, so it's used only if ordinary prices back it.
- Every other price is **ordinary**, even an absurd one such as 1,000,000.

The market is prepared in two steps.
1. **Convert.** A price goes into the base currency at the rate for the day it was posted, and into the market's at today's. So old peso prices follow the dollar, or an inflation index if that's your base.
2. **Merge reposts.** Listings are for one item if they share an id, a fingerprint, or a seller, model and storage size. The newest usable one stands for the item. But a doubtful price can't stand if it's over three times, or under a third of, the item's newest ordinary one.

An appraisal then tries these scopes in order, until `min_sellers` prices are believed. Each includes those above it. A listing's weights multiply, and halve every `half_life_days`. They're our judgment, and weren't fitted to real listings.

| Scope | Adds listings that | Weight |
|-|-|-|
| `exact` | match in every way, and are at most `fresh_days` old | 100% |
| `older` | are up to `max_age_days` old | by age alone |
| `other_regions` | are from anywhere | 80% |
| `near_condition` | are one grade apart, but never for parts against working | 60% |
| `near_storage` | have from half to double the storage | 50% |
| `related_models` | are of the same family | 30% |

These steps decide which of a scope's prices are believed, and what range they give.
1. **Take one price from each seller.** It's that of their heaviest listing, corrected by any guide.
2. **Place a fence.** A price is believed if it's within 4.5 median deviations of the median, on a log scale. The fence is always at least a factor of 1.5 from the median, and at most 3. It ignores weights, and only the ordinary prices place it.
3. **Settle any dispute.** If a fence believes fewer than half of the prices that it judges, the doubtful and ordinary prices together place a second. That one stands if it believes more than half of the prices, and at least `min_sellers` ordinary ones.
4. **Let the country check the region.** If the fence of `other_regions` believes at least three times `min_sellers` prices, those outside it are taken out of `exact` and `older` before their fences are placed. An answer from the remaining local prices keeps its scope.
5. **Limit the heaviest price.** Among several, it counts for no more than the second heaviest or a third of all the others, whichever is more.
6. **Estimate.** Repeated weighted sums find a center and a spread, with far prices pulled in (Huber's method). The range is one spread, and at least 3%, to each side. It's rounded to three digits, and cut off at the lowest and highest prices that were used.

## Correcting prices with a guide
Without a guide, a broadened search uses other phones' prices as they are. A guide gives relative values, from 1 to 1,000,000, for models within a family, and for storage sizes and conditions. To try one, import `Guide` too, and add this to `main` above:

```stet
  guide = Guide.new([
    :model("Galaxy A5x", "A54", value: 100),
    :model("Galaxy A5x", "A56", value: 150),
    :storage(none, 128, value: 100),  // With no family, it's a general value.
    :storage(none, 256, value: 115),
    :condition("Galaxy A5x", :worn, value: 80),
    :condition("Galaxy A5x", :good, value: 100),
  ])

  guided = Market.new(listings, rates, "PEN", today, guide: guide)
  if guided.appraise(Phone { ..phone, model: "A56", storage_gb: 256 }) is :suggested(found) {
    best = found.strongest[0]
    Console.print("Ask {found.range.price}, with {found.uncorrected} prices uncorrected.")
    Console.print("A listing at {best.converted_price} counted as {best.adjusted_price}.")
  }
```
Nobody has listed an A56, but that prints `Ask 1620.00, with 0 prices uncorrected.` and `A listing at 1031.25 counted as 1778.91.`

- For each way in which a listing differs, its price is multiplied by your phone's value and divided by its own. If the guide lacks either value, that difference stays uncorrected.
- A family with any storage value of its own uses no general ones, and likewise for conditions.
- `Guide.new` fails with `BadGuide`, which has the faulty `entry`, if a value is out of range or contradicts another.

## Rounding prices to a step
A `price_step` rounds a range as people do in advertisements. It's an amount above zero in the market's currency, and `PriceStep.of` checks one from outside. To try it, import `Policy` too, and add this to `main` above:

```stet
  rounded = Market.new(listings, rates, "PEN", today, Policy { price_step: 25 })
  if rounded.appraise(phone) is :suggested(found) {
    Console.print("Ask {found.range.price}, or from {found.range.low} to {found.range.high}.")
  }
```
That prints `Ask 950.00, or from 875.00 to 1000.00.` Without the step, those are 939, 876 and 1,010.

Each of the three figures goes to the nearest multiple, and up from halfway, so they may come out equal. Nothing else is rounded. If the low's or the high's multiple is outside the prices that were used, it takes the next one in. So for listings from 4,600 to 5,000, a step of 300 gives 4,800 for all three.

## Limits
These are asking prices, and not what buyers paid.

**Jokes can sometimes win.**
- They can win by being most of the whole country's prices, or where too few sellers list the phone for the country's check to apply. Honest prices of 4,000, 4,800 and 6,000 with jokes of 15,000 and 17,000 then give 7,830, and one 1,000,000 can vouch for four 999,999s.
- They can win if too few ordinary prices back the honest doubtful ones. Twenty sellers at 9,999 and four at 10,000 lose to five jokes of 500.
- A majority of doubtful jokes can win if enough ordinary jokes back them. Twenty at 999,999 and five at 1,000,000 beat six honest sellers.
- A repost at a joke price that isn't doubtful, such as 1,000,000, replaces the honest one. The item's honest price is then lost, even if the fence leaves the joke out.

**Honest prices can be left out.**
- The package knows no plausible span of prices, so 9,999 is doubtful even where it's a real price. If every price is doubtful there's no range, and one joke of 50 takes the range away from twenty 9,999s and a 9,500.
- Prices alone can't tell jokers from a region that's really far dearer or cheaper than the country. Such a region gets the country's answer.
- A fence ignores age, so after prices move by more than the country's fence, old advertisements can overrule fresh ones. Ten sellers who ask about 5,500 today lose to fifteen who asked about 8,900 85 days ago. A lower `max_age_days` helps.
- A fence's edge isn't exact, since its scale has steps of 0.07%. A price from two thirds of the median to 1.5 times it, inclusive, is always inside, and one up to 0.2% beyond may go either way. A wider fence is exact to about 0.5%, and never reaches 0.1% past a factor of 3.

**Sellers and items can be miscounted.**
- One person with many accounts and no shared fingerprint counts as many sellers.
- A missing fingerprint must be blank, since all who give "N/A" are one item.
- A shop's stock of identical phones counts once, even after it's sold, since counting too few items is safer than counting one twice. Five owners' phones, each with its own fingerprint, are one item if the shop's old listings of them are in the input.

**Your rates and your guide are trusted.** Neither is checked against the listings, so a mistyped rate or a wrong ratio gives a wrong range without warning.

**A step doesn't always round.**
- If the multiple nearest to the price is outside the prices that were used, all three figures stay as they'd be with no step, and no flag says so. Five sellers who all ask 4,990 give 4,990, even with a step of 100.
- So a joke can decide whether a range is rounded. With a step of 1,000, a hundred sellers from 4,550 to 4,649 give a price of 4,600, and one joke of 6,000 makes that 5,000.

## What's proved and what's tested
It's proved that a suggested range is in order, and lies within the prices that were used. Those are from at least `min_sellers` different sellers. None is stale, a placeholder or without a rate, and no two are from listings that share an id or a fingerprint.

It isn't proved that the range is a good one. That it stays near the honest prices, that the right listings are chosen, and that a range is offered whenever it could be are only tested, both against a slow, plain version of the same rules and with generated jokes.

### Proved of every answer
These hold for any listings, rates, policy, guide and phone, in calls that return. src/rules.stet states them. A joke that's inside the fence counts as one of the prices that were used.

| What's proved | What's only tested |
|-|-|
| Every price that's used is from a listing that you gave, which isn't stale, from the future or a placeholder. It has a rate for its date, and is converted by that rate and today's. | Which numbers are placeholders. That the listing is like your phone, or even of its family. |
| Its adjusted price is above zero, and is that converted price times the exact ratios of the values that the market looks up, rounded once. | That those are the right values: choosing a family's own or the general ones, and filing a listing under its model, storage size and condition. The count `uncorrected`. |
| No price that's used is changed in `exact`, `older` or `other_regions`, or in any scope if there's no guide or its values are all equal. | That the rest of such an answer, and what's set aside, are as they'd be without a guide. |
| The range is in order, and lies within the adjusted prices that were used, with a price step or without. The comparables that are listed are among those. | That those comparables are the strongest, their weights, and where the range falls among the prices. |
| The prices that are used are from different sellers, and a range has at least `min_sellers` of them. A refusal reports fewer. | That a range is offered whenever it could be. Code that refused every phone would pass the proofs. |
| No two of them are from listings that share an id or a fingerprint, or that a chain of such listings connects. | Chains through one seller's listings of the same model and storage. Which listing stands for an item, that no item is lost, and that `counts.items` has each once. |
| A suggestion's `counts.used` is the number of those prices, in every scope but `related_models`. | That scope's count if the answer is stored, a refusal's exact counts, and `counts.sellers`. |

`Market.new` stores some answers ahead of time, and the table covers those too. But a stored answer for a model that nobody has listed comes from running totals, and it's only tested that those add up the right prices. Its range and its number of sellers are confirmed by a proved check each time one is stored, and the phone gets a search if that fails.

### Proved of the parts
| What's proved | What's only tested |
|-|-|
| `Rates.new` keeps only rates that you gave. For a currency other than the base, `Rates.on` finds the latest kept one from that date or at most the rates' `max_age_days` before it, or else none. A conversion is exact until it's rounded once to the cent, with a half going to the even one. | That good rates are accepted, and all of them kept. |
| `Guide.new` keeps every value that you gave and no other, and fails only if one is out of range or contradicted. | Which names match, and which entry a failure has. |
| Rounding to a step does as this page says, within the lowest and highest prices that it's given. The price moves by at most half a step, and the low falls and the high rises by no more. | That every answer goes through it, with the policy's step and its true lowest and highest prices. |
| A search's vector counts, medians and weighted sums are what a plain loop would give, so no lane overflows. Its center is between the lowest and highest prices that it summed. | Choosing the listings for each scope, and the fence's width. |
| Where most of the prices that a search's or the country's fence judges are within a factor of 1.5 of one another, and `min_sellers` of those are ordinary, it believes at least one of them. | Which prices are ordinary, that each fence is given the policy's `min_sellers`, just when the second one stands, and the rule itself for an unlisted model's stored answer. |
| A search that's given the country's fence uses no price outside it in `exact` or `older`. | Placing that fence, deciding that it applies, and giving each search the right one. |
| Where a search uses several prices, none weighs more in its center and spread than the next heaviest or a quarter of the whole, whichever is more. If that's already so, no weight is changed. | That a weight is lowered no further than its limit, and the rule itself for an unlisted model's stored answer. |

The last four rows are about prices on the log scale, and putting a price on that scale and back is only tested. Nothing is proved about panics, or that a call ends. Indexes and arithmetic that the compiler couldn't prove safe are checked at run time, and so is the limit of fewer than 2^32 listings.

### How the rest is tested
- Whole answers, and the listings set aside, equal those of the plain version exactly. They're compared on generated markets under any policy, guide and step, and on markets of up to 1,000,000 listings.
- Jokes are generated against honest prices that are close together, and of which at least `min_sellers` are ordinary. A minority of absurd jokes leaves the range within the honest prices, and so does a local majority where the country is large enough to check it. If nearly all of the honest prices are ordinary, no minority takes the range past one and a half times them.
- Copying listings changes no price or count, and nor does reordering them if their ids differ. Reposting an ordinary price at a far doubtful one changes no answer.
- A guide changes no answer from `exact`, `older` or `other_regions`, and a step changes nothing but a range's three figures.
- `Market.new` doesn't stall on any of 66 unusual shapes of market, such as one where every listing has a model and a region of its own.

## Speed
On four cores, `Market.new` prepares 1,000,000 listings in about a tenth of a second and 100 MB, though one huge family gains little from more cores. It stores the answers that are asked for most, which then take about 0.2 µs. Any other phone, or a call for more than five comparables, takes a search, which is typically 1 to 8 µs. bench/README.md has the full timings.

Some searches are slower.
- One that corrects its prices takes up to four times as long.
- If nearly every listing in a family has a model or a storage size of its own, a search takes up to about 10 ns for each of them.
- An unlisted model that's in the guide always takes a search, at about 20 ns for each item in scope.
- Other unlisted models' answers aren't always stored. With 1,000,000 listings in one family and region, each appraisal took about 10 ms.

## Working on the package
Start at src/market.stet, which prepares a market, and src/broadening.stet, which searches one. NOTES.md has the rules that must always hold, and the finer ones that this page leaves out. tests/README.md says where each test is. Before you commit, run `stet prove --thorough` and then `stet test --thorough --scripts`.
