# Notes

## Open questions
SPEC.md is a brief, so these were decided without the owner.
- **What is a repost?** Advertisements are for one item if they share an id or a fingerprint, or if one seller offers the same model and storage. So a shop's stock of identical phones counts once too.
- **Does "separating currencies" forbid comparing them?** We take it that they may be compared once they're converted, and that a price with no usable rate is set aside.
- **Is 9,999 a joke?** It's also a real price in Mexican pesos. So it counts only when it's near the ordinary prices of other sellers.
- **What if jokes are most of a narrow scope?** Rules 6 and 7 then pull apart. Four jokers and one honest seller in my region, all within a factor of 3 of their median, are five believed prices. The search stops there, and the jokes set the price, however many honest listings a wider scope has. Jokes that are ten times too high or low can't do that unless there are `min_sellers` of them. We left rule 7 as it is, and tests/jokes.tests has the case.
- **How few sellers are too few, and how old is stale?** Fewer than 5, and over 90 days. A caller can change both.
- **Should other variants' prices be corrected?** A wider search uses other conditions, storage sizes and models at a lower weight, and says so. It doesn't guess what the difference is worth. The weights are our judgment, and weren't fitted to real listings.

## Rules that must always hold
1. A reposted item counts once.
2. The counts of comparables are exactly those of the plain version.
3. The suggested price and its range stay within the adjusted prices that were used.
4. No range is offered when too few different sellers support it.
5. A price is never used without a rate for its date, or when its advertisement is stale.
6. A few joke prices can't drag my suggestion away from the honest ones.
7. The search is broadened no further than it has to be.

## Other rules
- When listings tie in date or weight, the higher id wins. Of two copies with one id and date, the later in the input wins.
- A listing that's set aside still links the reposts that it connects, and links carry through any number of listings.
- Families, models and regions match whatever their case, accents and outer spaces. Fingerprints have to match exactly, and a blank one matches nothing.
- A price's pattern is judged as it was typed, before it's converted, and without its cents.
- If every price is doubtful, there's no range, even if many sellers ask 9,999.
- If a seller's heaviest listing is outside the fence, their others in that scope don't replace it.
- The fence ignores weights, and with an even number of prices it's centered on the lower of the middle two.
- Age never takes a weight below 1% of what it was.
- A refusal reports the counts of the broadest scope.
