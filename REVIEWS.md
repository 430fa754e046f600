# Reviews

## 2027-01-08, at e360abc
One bug was found. Unless a case says otherwise, prices are in MXN, the policy is the default, and each listing is an exact match from its own seller, posted today. A range is low, price and high.

### Bug: with a price step, one joke draws the whole range away from every honest price
**Input.** 100 sellers ask 4,550, 4,551 and so on up to 4,649, and one joker asks 3,333. `price_step` is 1,000.

**The right answer** keeps my price among the honest ones, such as 4,460, 4,600, 4,649, which is what these listings give with no step. Without the joke, the same step gives 4,550, 4,600, 4,649. Rule 6 in NOTES.md says that a few jokes can't drag my suggestion away from the honest prices, and none of README.md's limits covers this case. Question 1 there itself calls it against rule 6 for one joke to draw the whole range to itself.

**The program gave 4,000, 4,000, 4,000**, from `exact` with 101 prices used, whether 5 or 20 comparables are asked for. Even the high is 12% under the cheapest honest seller. It isn't the ticket's rounding either, since the multiple nearest to 4,600 is 5,000. The answer does follow the first bullet of question 1, so that wording clashes with rule 6 too.

It happens upward as well, and with finer steps:

| Honest prices | Joke | Step | Step, no joke | Joke, no step | Both |
|-|-|-|-|-|-|
| 5,100, 5,200, 5,300, 5,400, 5,450 | 7,777 | 1,000 | 5,130, 5,290, 5,450 | 5,150, 5,350, 5,560 | **6,000 for all three** |
| 100 at 4,850 | 3,333 | 500 | 4,850 for all three | 4,700, 4,850, 4,850 | **4,500 for all three** |

### For the owner to decide
These follow README.md or NOTES.md, but could hurt a seller.
1. **A range may come back unrounded, with nothing to say so** (question 1). Five sellers at 4,999 give 4,999 with a step of 100, and five at 1,249,900 give 1,249,900 with a step of 10,000. Prices just under a round one are common in advertisements.
2. **A step can round away from most sellers, with no joke at all** (question 1). Five at 4,999 and one at 4,500 give 4,800, 4,900, 4,900 with a step of 100, where the ticket's rule gives 4,800, 5,000, 5,000. SPEC.md keeps only the suggested price within the prices used. It's NOTES.md's rule 3 that adds the low and the high.
3. **Two sellers can outweigh the rest.** Two at 6,500, against six from 4,600 to 5,000 that are 90 days old, give 5,150, 5,990, 6,500.
4. **A cheaper model can rule out every listing of my own.** With no guide, four A54s from 4,600 to 4,900 and five A50s around 1,500 give 1,520 for an A54.
5. **A slip in a guide gives no warning.** An A56 at 1,500 in place of 150 gives 72,000 from A54s around 4,800, with 0 uncorrected.
6. **Odd text can take a range away.** Five sellers whose fingerprint is "N/A" are one item, and a family that ends in a zero-width space finds nothing.
7. **An unlisted model isn't always stored, as README.md's Speed says it is.** In a family of 1,000,000 at just one or two prices, each such appraisal took about 13 ms, against 1 µs when the prices are spread out.

The limits that the owner has already settled behave as README.md says: a dear region, a shop's old listings, doubtful prices, and jokes where the country's check doesn't apply.

### What else was tried, and held
- README.md's three examples, from another package that added this one by `stet add`.
- 160,000 appraisals on 10,000 drawn markets of up to 14,000 listings, in a built program, all equal to the plain version's. They mixed steps from 0.05% to twice the usual price with extreme guides, tied prices, shops, reposts, up to 98% jokes, up to 300 regions, `min_sellers` up to 3,000, and from 0 to 100,000 comparables.
- The largest step, ages and number of comparables, the years 1 and 9999, combining accents, Unicode spaces and blank regions. Nothing panicked.
- One family of 1,000,000 listings in 5,570 regions, changing the step, the guide and `min_sellers` one at a time. `Market.new` took at most 2.6 s, and a step changed that little.
