# Notes

## Open questions
None.

## Rules that must always hold
1. A reposted item counts once.
2. The counts of comparables are exactly those of the plain version.
3. My low, my price and my high are in that order, and stay within the adjusted prices that were used, with a price step or without.
4. No range is offered when too few different sellers support it.
5. A price is never used without a rate for its date, or when its advertisement is stale.
6. A few joke prices can't drag my suggestion away from the honest ones, within the limits that README.md gives.
7. The search is broadened no further than it takes to find enough believed prices.
8. Where enough of the country's sellers agree on my phone's price, no local price outside their fence is ever used.
9. Where most of the prices that a fence judges are within a factor of 1.5 of one another, and `min_sellers` of those are ordinary, it never leaves them all out.
10. Where two or more prices are used, no seller counts in the range for more than the next heaviest or a quarter of the whole, whichever is more.
11. Every price that's used is corrected by exactly the guide's ratios. So a guide whose values are all equal changes no range, scope or comparable, nor `items`, `sellers` or `used`.
12. A guide never changes an answer from `exact`, `older` or `other_regions`, or what's set aside.
13. A price step changes nothing but the three figures of a range, and never moves my price by more than half a step from the one that I'd get without it.

## Other rules
### Reposts
- A doubtful repost is measured against its item's newest usable ordinary price as it was converted, whatever its phone or account, and even if that price is a joke.
- A listing that's set aside still links the reposts that it connects, and links carry through any number of listings.
- When listings tie in date or weight, the higher id wins. Of two copies with one id and date, the later in the input wins.
- If an id is given twice, `set_aside` can name it for one copy while an appraisal uses the other.

### Names
- A zero-width space makes another name, and blank regions match each other.
- Fingerprints have to match exactly, and a blank one matches nothing.

### Fences and weights
- A fence judges one price from each seller in its scope. It doesn't judge those that the country's check has ruled out, or that are corrected out of range, so they don't count toward its half.
- If a seller's heaviest listing is outside the fence, or is corrected out of range, their others in that scope don't replace it.
- With an even number of prices, a fence is centered on the lower of the middle two.
- The country's fence is placed by the region's own prices too, and they count toward the number that it has to believe. So do doubtful prices that are inside it.
- A price that the country's check rules out still counts in `items` and `sellers`.
- Only the heaviest price is limited, so two sellers of equal weight can still outweigh all the rest. Its limit is rounded down to four decimals, and the comparables still show their full weights.
- Age never takes a weight below 1% of what it was.

### Guides
- A difference between two equal values counts as corrected, so an all-equal guide can still lower `uncorrected`.
- A corrected price is rounded once, to the cent, with a half going to the even one.
- A price that's corrected to zero, or past the largest amount, isn't believed. It still counts in `items` and `sellers`, and isn't set aside.
- A guide's names match as they do in listings, and the order of its entries doesn't matter.
- A faulty guide's failure names its first entry that's out of range or contradicts an earlier one.

### Cores
- No answer depends on how many cores there are.
