# fairprice
A Stet package that suggests an asking price for a used phone from comparable listings. It adjusts prices by the dated rates that you supply, leaves out jokes, reposts and stale advertisements, and weights the rest by similarity and age. Given a price guide, it corrects the prices of other models, storage sizes and conditions. It returns a range, the strongest comparables and how far it had to broaden the search. It reads no clock, file or network.

## Using it
Add it with `stet add PATH/TO/THIS/FOLDER local/fairprice`.

```stet
import local/fairprice { Amount, Listing, ListingId, Market, Phone, Rate, Rates, SellerId }
import time { Date }

fn main() {
  today = Date { year: 2027, month: 1, day: 8 }
  phone =
    Phone { family: "Galaxy A5x", model: "A54", storage_gb: 128, condition: :good, region: "Lima" }

  dollars: List<Amount> = [230, 240, 250, 260, 275, 1, 999_999]
  listings = List.filled_by(dollars.size, at => Listing {
    id: ListingId(at),
    seller: SellerId(at),
    phone,
    price: dollars[at],
    currency: "USD",
    posted: today,
  })

  rates = Rates.new("USD", [Rate { currency: "PEN", date: today, per_base: 3.75 }])
  market = Market.new(listings, rates, "PEN", today)
  match market.appraise(phone) {
    :suggested(found) => Console.print("Ask {found.range.low} to {found.range.high} soles.")
    :too_few_sellers(counts) => Console.print("Only {counts.used} sellers support a price.")
  }
}
```
That prints `Ask 876.00 to 1010.00 soles.` demo/main.stet is a fuller example: `stet build demo/main.stet -o tmp/demo && tmp/demo`.

| Call | What it does |
|-|-|
| `Rates.new(base, rates, max_age_days = 7)` | Keeps dated rates. It fails with `BadRate` if one isn't positive or contradicts another. For a single currency, `Rates.new("MXN", [])` is enough. |
| `Guide.new(entries)` | Keeps a price guide. It fails with `BadGuide`, which has the faulty `entry`, if a value is out of range or contradicts another. |
| `Market.new(listings, rates, currency, today, policy = Policy {}, guide = Guide.empty())` | Prepares a snapshot of one country's listings, for many appraisals. It fails with `NoRate` if `currency` has no recent rate. |
| `market.appraise(phone, max_strongest = 5)` | Returns `:suggested`, with a `range`, `scope`, `counts`, `uncorrected` and the `strongest` comparables, or else `:too_few_sellers`. |
| `market.set_aside` | Lists the listings that no appraisal will use, and why. Watch it for `:no_rate`, which means a gap in your rates. |

A `Policy` sets `min_sellers` (5), `fresh_days` (30), `max_age_days` (90), `half_life_days` (30) and `price_step` (none). Check outside text with `Currency.of` and `Name.of`, since it's a panic to store a currency that isn't three capitals, or a blank family or model. Put models in one family only if they sell for similar prices, or your guide has them all.

### Round prices
A `price_step` rounds a range as people do in advertisements. It's an amount above zero in the market's currency, such as 0.50 or 10,000, and `PriceStep.of` checks one from outside. To try it, import `Policy` too, and add this to `main` above:

```stet
  rounded = Market.new(listings, rates, "PEN", today, Policy { price_step: 25 })
  if rounded.appraise(phone) is :suggested(found) {
    Console.print("Ask {found.range.price}, or from {found.range.low} to {found.range.high}.")
  }
```
That prints `Ask 950.00, or from 875.00 to 1000.00.` Without the step, those are 939, 876 and 1,010.

- Each figure goes to the nearest multiple, and up from halfway, so two or all three may be equal. Nothing else changes, and the comparables' prices aren't rounded.
- **A range still stays within the prices that were used.** If the low's or the high's nearest multiple is outside them, it takes the next one in. For listings from 4,600 to 5,000, a step of 300 gives 4,800 for all three, and not 4,500 to 5,100.
- **So a range isn't always round.** If the multiple nearest to its price is outside those prices, all three figures stay as they'd be with no step, and no flag says so. Five sellers who all ask 4,990 give 4,990, even with a step of 100.
- A step never moves the price by more than half a step, but **a joke can still decide whether a range is rounded.** With a step of 1,000, a hundred sellers from 4,550 to 4,649 give a price of 4,600, and one joke of 6,000 makes that 5,000.

### A price guide
Without a guide, a broadened search uses other phones' prices as they are. A guide gives relative values, from 1 to 1,000,000, for models within a family, and for storage sizes and conditions. To try one, import `Guide` too, and add this to `main` above:

```stet
  guide = Guide.new([
    :model("Galaxy A5x", "A54", value: 100),
    :model("Galaxy A5x", "A56", value: 150),
    :storage(none, 128, value: 100),  // With no family, it's a general value.
    :storage(none, 256, value: 115),
    :condition("Galaxy A5x", :worn, value: 80),
    :condition("Galaxy A5x", :good, value: 100),
  ])

  guided = Market.new(listings, rates, "PEN", today, guide: guide)
  if guided.appraise(Phone { ..phone, model: "A56", storage_gb: 256 }) is :suggested(found) {
    best = found.strongest[0]
    Console.print("Ask {found.range.price}, with {found.uncorrected} prices uncorrected.")
    Console.print("A listing at {best.converted_price} counted as {best.adjusted_price}.")
  }
```
Nobody has listed an A56, but that prints `Ask 1620.00, with 0 prices uncorrected.` and `A listing at 1031.25 counted as 1778.91.`

- **A correction is only as good as the guide.** Its values aren't checked against the listings, so a wrong ratio gives a wrong range, with nothing to warn of it.
- Names match as they do in listings, and the order of entries doesn't matter. A family with any storage value of its own uses only its own, and likewise for conditions.
- If the guide lacks either value for a difference, that one stays uncorrected. `uncorrected` counts the prices used that still have such a difference, so that you can warn of a rough answer.
- Each comparable has its `converted_price`, from before the correction, beside its `adjusted_price`. That and `uncorrected` are given without a guide too.

## How a price is found
1. **Screen.** A listing is set aside if it's stale, dated in the future, has no rate, or has a placeholder price: under 2, or four or more digits like 1111 or 1234.
2. **Convert.** Its price goes into the base currency at the rate for the day it was posted, and into the market's at today's. So old peso prices follow the dollar, or an inflation index if that's your base.
3. **Merge reposts.** Listings are for one item if they share an id, a fingerprint, or a seller, model and storage size. The newest usable one stands for it, but not at a doubtful price (step 6) that's over three times, or under a third of, the item's newest usable ordinary one, once both are converted. Such a listing is set aside as a repost. A fingerprint has to identify one physical phone, so don't take it from a stock photo.
4. **Search.** The scopes below are tried in order, each including those above it, until `min_sellers` prices are believed. Each seller contributes only their heaviest listing. Weights multiply, and halve every `half_life_days`.
5. **Correct.** For each of model, storage size and condition in which a listing differs, its price is multiplied by your phone's value in the guide and divided by its own. That's rounded once, to the cent, with a half going to the even one, and the steps below use this adjusted price. Placeholders and doubtful prices are still judged as typed. A price that's corrected to zero or past the largest amount isn't believed, though it counts in `items` and `sellers`.
6. **Fence.** A price is believed if it's within 4.5 median deviations of the median, on a log scale. The fence is at least a factor of 1.5 away, and at most 3. The scale has steps of 0.07%, so its edge isn't exact: a price from two thirds of the median to 1.5 times it, inclusive, is always inside, and one up to 0.2% beyond may go either way. A wider fence is exact to about 0.5%, and never reaches 0.1% past a factor of 3. Doubtful prices, such as 123 and 9,999, can be inside it but at first have no say in where it is. If any fence, including the country's below, believes fewer than half of the prices that it judges, a second is placed in which they have their say too. That takes its place if it believes more than half of the prices, and at least `min_sellers` ordinary ones.
7. **Check.** If the fence of `other_regions` believes at least three times `min_sellers` prices, the country checks the region. A price outside that fence is then not believed in `exact` or `older`, and has no say in their fences, though it still counts in `items` and `sellers`. An answer from the remaining local prices keeps its scope. Other conditions, storage sizes and models check nothing.
8. **Estimate.** Repeated weighted sums find a center and spread, with far prices pulled in (Huber's method). If there are several prices, the heaviest counts there for no more than the second heaviest or a third of all the others (rounded down to four decimals), whichever is more. The comparables still show their full weights. The range is one spread, and at least 3%, to each side. It's rounded to three digits, and cut off at the lowest and highest prices that were used.
9. **Round.** If the policy has a `price_step`, those three figures are rounded to it, as above.

| Scope | Adds listings that | Weight |
|-|-|-|
| `exact` | match in every way, and are at most `fresh_days` old | 100% |
| `older` | are up to `max_age_days` old | by age alone |
| `other_regions` | are from anywhere | 80% |
| `near_condition` | are one grade apart, but never for parts against working | 60% |
| `near_storage` | have from half to double the storage | 50% |
| `related_models` | are of the same family | 30% |

## Limits
- These are asking prices, and not what buyers paid.
- One person with many accounts and no shared fingerprint counts as many sellers.
- Prices alone can't tell jokers from a region that's really far dearer or cheaper than the country. Such a region gets the country's answer.
- Jokes can still win where too few sellers list the phone for the check to apply. Honest prices of 4,000, 4,800 and 6,000 with jokes of 15,000 and 17,000 then give 7,830. They can also win by being most of the whole country's prices.
- There's no plausible span of prices, so 9,999 is doubtful even where it's a real price. A phone may get no range if nearly every price is doubtful: one joke of 50 takes it away from twenty 9,999s and a 9,500. And where the country's check doesn't apply, one 1,000,000 can vouch for four 999,999s.
- Prices alone can't settle every dispute between doubtful and ordinary ones. Jokes can still win if too few ordinary prices back the 9,999s: twenty of those and four at 10,000 lose to five jokes of 500. And a majority of doubtful jokes can win if enough ordinary jokes back them: twenty at 999,999 and five at 1,000,000 beat six honest sellers.
- After prices move by more than the country's fence, old advertisements can overrule fresh ones, since a fence ignores age. Ten sellers who ask about 5,500 today lose to fifteen who asked about 8,900 85 days ago. A lower `max_age_days` helps.
- Rates aren't checked against listings, so a mistyped one gives a wrong range without warning.
- A missing fingerprint must be blank, since all who give "N/A" are one item.
- Counting too few items is safer than counting one twice. So a shop's stock of identical phones counts once, even after it's sold: five owners' phones, each with its own fingerprint, are one item if the shop's old listings of them are in the input.

## Speed
`Market.new` uses every core, though one huge family gains little from that, and its result doesn't depend on how many there are. It also works out the answers that are asked for most: for a phone that has enough sellers in its own region, and for a model that nobody has listed in a large family, unless it's in the guide. An unlisted model's answer isn't always stored, though: with 1,000,000 listings in one family and region, each appraisal took about 10 ms. Other phones take a search of just the rows in scope, and so does a call that asks for more than five comparables. The medians and the sums are vector loops over integers, so the order of the listings doesn't affect a sum.

These times are for a national site's daily job, with 1,000,000 listings in 150 families, by `stet build bench/daily.stet -o tmp/daily && tmp/daily 1000000 50000`. Add a price step in pesos, such as `10000`, and then `guided` for a guide to every listed model, storage size and condition. They're from a shared AMD EPYC with AVX-512, and vary by a third between runs.

| Cores | Guide | `Market.new` | 50,000 appraisals, one at a time | Peak memory, with 250 MB of listings |
|-|-|-|-|-|
| 4 | no | 77 ms | 43 ms | 347 MB |
| 4 | yes | 101 ms | 71 ms | 350 MB |
| 1 | no | 224 ms | 47 ms | 340 MB |
| 1 | yes | 296 ms | 82 ms | 340 MB |

A price step, fine or coarse, changes those times by less than they vary between runs, and answers are stored already rounded. A stored answer takes about 0.2 µs, and a typical search 1 to 8 µs. A family in which nearly every listing has a model or a storage size of its own is searched more slowly, at up to about 10 ns for each of its listings. A search that corrects its prices takes up to four times as long. An unlisted model that's in the guide always takes one, at about 20 ns for each item in scope, or 2 ms for 100,000. bench/main.stet times other sizes of market.

## What's proved and what's tested
### Proved of `market.appraise`
These hold for any listings, rates, policy, guide and phone, for calls that return, whether the answer is stored or searched. src/rules.stet states them, in terms of the listings whose prices were used. A joke that's inside the fence is one of those prices, so nothing here proves that a range stays near the honest ones.

| Proved | Where the proof stops, and tests go on |
|-|-|
| Every price that's used is from a listing that you gave, which isn't stale, from the future or a placeholder. It has a rate for its date, and is converted by that rate and today's. | Which numbers are placeholders. That the listing is like your phone, or even of its family. |
| Its adjusted price is above zero, and is that converted price times the exact ratios of the values that the market looks up, rounded once. | That those are the right values: choosing a family's own or the general ones, and filing a listing under its model, storage size and condition. The count `uncorrected`. |
| No price that's used is changed in `exact`, `older` or `other_regions`, or in any scope if there's no guide or its values are all equal. | That the rest of such an answer, and what's set aside, are as they'd be without a guide. |
| The range is in order, and lies within the adjusted prices that were used, with a price step or without. The comparables that are listed are among those. | That those comparables are the strongest, their weights, and where the range falls among the prices. |
| The prices that are used are from different sellers, and a range has at least `min_sellers` of them. A refusal reports fewer. | That a range is offered whenever it could be. Code that refused every phone would pass the proofs. |
| No two of them are from listings that share an id or a fingerprint, or that a chain of such listings connects. | Chains through one seller's listings of the same model and storage. Which listing stands for an item, that no item is lost, and that `counts.items` has each once. |
| A suggestion's `counts.used` is the number of those prices, in every scope but `related_models`. | That scope's count if the answer is stored, a refusal's exact counts, and `counts.sellers`. |

For a search, the prices that were used are those that it summed. A stored answer for an unlisted model comes from running totals instead, and it's only tested that those add up the right prices. Before such an answer is stored, a proved check confirms that its range is within the prices used, and that it has enough sellers. If that fails, the phone gets a search. A price step is proved to keep the range within those prices too.

### Proved of the parts
- **Rates.** `Rates.new` keeps only rates that you gave. For a currency other than the base, `Rates.on` finds the latest kept one from that date or at most the rates' `max_age_days` before it, or else none. That it accepts good rates, and keeps all of them, is only tested.
- **Guides.** `Guide.new` keeps every value that you gave and no other, and fails only if one is out of range or contradicted. Which names match, and which entry the failure has, are only tested.
- **Conversion.** A converted price is the exact product and quotient, rounded once to the cent, with a half going to the even one.
- **Rounding to a step.** If the price's nearest multiple is outside the lowest and highest prices that the rounding is given, no figure changes. Otherwise each goes to its nearest multiple, and up from halfway, or to the next one in if that's outside them. The price moves by at most half a step, and the low falls and the high rises by no more. It's only tested that every answer goes through this rounding, with the policy's step and its true lowest and highest prices.
- **Vector counts.** Counting the prices in a span, and dropping those outside it, give what a plain loop would. So does the median that places a search's first fence, or its second.
- **A majority.** Where most of the prices that a search's or the country's fence judges are within a factor of 1.5 of one another, and `min_sellers` of those are ordinary, it believes at least one of them. Which prices are ordinary, that each fence is given the policy's `min_sellers`, and just when the second one stands are only tested. So is the rule itself for an unlisted model's stored answer.
- **Vector sums.** Every weight is from 0 to 10,000, and a search's weighted sums equal the plain ones, so no lane overflows.
- **The country's check.** A search that's given the country's fence uses no price outside it in `exact` or `older`. Placing that fence, deciding that it applies, and giving each search the right one are only tested.
- **The heaviest price.** Where a search uses several prices, none weighs more in its center and spread than the next heaviest or a quarter of the whole, whichever is more. If that's already so, no weight is changed. That a weight is lowered no further than its limit is only tested, and so is the rule itself for an unlisted model's stored answer.
- **The center.** A search's center is between the lowest and highest prices that it summed, even before the range is cut off.

The last six are about prices on the log scale. Putting a price on that scale and back, choosing the listings for each scope, and the fence's width are only tested.

### Only tested
- Counts, scopes, ranges, `uncorrected`, strongest comparables and the listings set aside equal those of a plain version (tests/plain.stet) exactly. That's on generated markets, under any policy and any life of a rate, on a national site's 1,000,000 listings, and on one family of 500,000, each with and without a guide. Price steps are compared on the first two, and on a family of 200,000 whose prices are mostly doubtful. It covers matching names, reposts, corrections, the second fence, the country's check, the limit on the heaviest price, and stopping at the first scope with enough believed prices.
- Jokes, at generated prices (tests/jokes.tests). Up to four absurd ones leave the range within the honest prices, whichever scopes those are in. While the honest ones are most of a scope and close together, no jokes take the range past one and a half times their prices. In those tests nearly all of the honest prices are ordinary ones. In others, only about `min_sellers` are and the rest are like 9,999, and a minority of absurd jokes still leaves the range within them, in every scope. Up to 39 local ones beyond that factor leave the range within the honest prices, if other regions have three times as many honest sellers and 15 more. Limits, above, has cases where jokes do move a range, or take it away.
- On generated markets, a guide changes no answer from `exact`, `older` or `other_regions`, nor what's set aside. One whose values are all equal changes only `uncorrected`, and scaling, reordering or repeating a guide's entries changes nothing.
- On generated markets, a price step changes nothing but a range's three figures, and moves its price by at most half a step, with believable jokes or without. Absurd prices still leave the figures within the honest ones.
- Reposting an ordinary price at a far doubtful one changes no answer, and sets aside only the repost, whether they share an id, a fingerprint or a seller.
- Adding copies of listings changes no price or count. Nor does reordering them, if their ids differ. Without the plain version's help, tests/harms.stet also looks for a broken rule in markets that have stored answers and several batches, and in those whose regions disagree.
- `Market.new` doesn't stall on an unusual market, such as one where every listing has a model and a region of its own. test/shapes.stet times 66 such shapes, at 200,000 listings, with and without a huge guide, and 21 of them with a price step.

### Checked at run time
Indexes and arithmetic that the compiler couldn't prove safe, and that there are fewer than 2^32 listings. Nothing is proved about panics, or that a call ends.
