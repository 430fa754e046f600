# Notes

## Open questions
SPEC.md is a brief, so these were decided without the owner. tests/jokes.tests and src/reposts.tests have the cases.
- **What is a repost?** Advertisements are for one item if they share an id or a fingerprint, or if one seller offers the same model and storage. So a shop's stock of identical phones counts once too, even after it's sold: five owners' phones, each with its own fingerprint, are one item if the shop's stale listings of them are in the input, and they get no range. Different fingerprints could keep them apart instead, but a seller could then hide a repost by changing one.
- **Does "separating currencies" forbid comparing them?** We take it that they may be compared once they're converted, and that a price with no usable rate is set aside.
- **Is 9,999 a joke?** It's also a real price in Mexican pesos. So it counts only when it's near the ordinary prices of other sellers. One such seller can decide it either way. A 1,000,000 vouches for four 999,999s, and a joke of 50 takes the range away from twenty 9,999s and a 9,500. A plausible span of prices in the `Policy` would settle both, but each site would have to keep it up to date.
- **How few sellers are too few, and how old is stale?** Fewer than 5, and over 90 days. A caller can change both.
- **Should other variants' prices be corrected?** A wider search uses other conditions, storage sizes and models at a lower weight, and says so. It doesn't guess what the difference is worth. The weights are our judgment, and weren't fitted to real listings.

## Rules that must always hold
1. A reposted item counts once.
2. The counts of comparables are exactly those of the plain version.
3. The suggested price and its range stay within the adjusted prices that were used.
4. No range is offered when too few different sellers support it.
5. A price is never used without a rate for its date, or when its advertisement is stale.
6. A few joke prices can't drag my suggestion away from the honest ones, within the limits that README.md gives.
7. The search is broadened no further than it takes to find enough believed prices.
8. Where enough of the country's sellers agree on my phone's price, no local price outside their fence is ever used.
9. Where two or more prices are used, no seller counts in the range for more than the next heaviest or a quarter of the whole, whichever is more.

## Other rules
- When listings tie in date or weight, the higher id wins. Of two copies with one id and date, the later in the input wins.
- A listing that's set aside still links the reposts that it connects, and links carry through any number of listings.
- Families, models and regions match whatever their case, accents and outer spaces, but a zero-width space makes another name. Blank regions match each other. Fingerprints have to match exactly, and a blank one matches nothing.
- A price's pattern is judged as it was typed, before it's converted, and without its cents.
- If every price is doubtful, there's no range, even if many sellers ask 9,999.
- If a seller's heaviest listing is outside the fence, their others in that scope don't replace it.
- The fence ignores weights, and with an even number of prices it's centered on the lower of the middle two.
- The country's fence is placed by the region's own prices too, and they count toward the number that it has to believe. So do doubtful prices that are inside it.
- Only the heaviest price is limited, so two sellers of equal weight can still outweigh all the rest.
- Age never takes a weight below 1% of what it was.
- If an id is given twice, `set_aside` can name it for one copy while an appraisal uses the other.
- A refusal reports the counts of the broadest scope.
