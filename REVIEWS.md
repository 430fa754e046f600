# Reviews
Each describes the program at its own commit. The three bugs below have since been fixed, and README.md says what holds today.

## 2027-01-08, at e360abc
One bug was found. Unless a case says otherwise, prices are in MXN, the policy is the default, and each listing is an exact match from its own seller, posted today. A range is low, price and high.

### Bug: with a price step, one joke draws the whole range away from every honest price
**Input.** 100 sellers ask 4,550, 4,551 and so on up to 4,649, and one joker asks 3,333. `price_step` is 1,000.

**The right answer** keeps my price among the honest ones, such as 4,460, 4,600, 4,649, which is what these listings give with no step. Without the joke, the same step gives 4,550, 4,600, 4,649. Rule 6 in NOTES.md says that a few jokes can't drag my suggestion away from the honest prices, and none of README.md's limits covers this case. Question 1 there itself calls it against rule 6 for one joke to draw the whole range to itself.

**The program gave 4,000, 4,000, 4,000**, from `exact` with 101 prices used, whether 5 or 20 comparables are asked for. Even the high is 12% under the cheapest honest seller. It isn't the ticket's rounding either, since the multiple nearest to 4,600 is 5,000. The answer does follow the first bullet of question 1, so that wording clashes with rule 6 too.

It happens upward as well, and with finer steps:

| Honest prices | Joke | Step | Step, no joke | Joke, no step | Both |
|-|-|-|-|-|-|
| 5,100, 5,200, 5,300, 5,400, 5,450 | 7,777 | 1,000 | 5,130, 5,290, 5,450 | 5,150, 5,350, 5,560 | **6,000 for all three** |
| 100 at 4,850 | 3,333 | 500 | 4,850 for all three | 4,700, 4,850, 4,850 | **4,500 for all three** |

### For the owner to decide
These follow README.md or NOTES.md, but could hurt a seller.
1. **A range may come back unrounded, with nothing to say so** (question 1). Five sellers at 4,999 give 4,999 with a step of 100, and five at 1,249,900 give 1,249,900 with a step of 10,000. Prices just under a round one are common in advertisements.
2. **A step can round away from most sellers, with no joke at all** (question 1). Five at 4,999 and one at 4,500 give 4,800, 4,900, 4,900 with a step of 100, where the ticket's rule gives 4,800, 5,000, 5,000. SPEC.md keeps only the suggested price within the prices used. It's NOTES.md's rule 3 that adds the low and the high.
3. **Two sellers can outweigh the rest.** Two at 6,500, against six from 4,600 to 5,000 that are 90 days old, give 5,150, 5,990, 6,500.
4. **A cheaper model can rule out every listing of my own.** With no guide, four A54s from 4,600 to 4,900 and five A50s around 1,500 give 1,520 for an A54.
5. **A slip in a guide gives no warning.** An A56 at 1,500 in place of 150 gives 72,000 from A54s around 4,800, with 0 uncorrected.
6. **Odd text can take a range away.** Five sellers whose fingerprint is "N/A" are one item, and a family that ends in a zero-width space finds nothing.
7. **An unlisted model isn't always stored, as README.md's Speed says it is.** In a family of 1,000,000 at just one or two prices, each such appraisal took about 13 ms, against 1 µs when the prices are spread out.

The limits that the owner has already settled behave as README.md says: a dear region, a shop's old listings, doubtful prices, and jokes where the country's check doesn't apply.

### What else was tried, and held
- README.md's three examples, from another package that added this one by `stet add`.
- 160,000 appraisals on 10,000 drawn markets of up to 14,000 listings, in a built program, all equal to the plain version's. They mixed steps from 0.05% to twice the usual price with extreme guides, tied prices, shops, reposts, up to 98% jokes, up to 300 regions, `min_sellers` up to 3,000, and from 0 to 100,000 comparables.
- The largest step, ages and number of comparables, the years 1 and 9999, combining accents, Unicode spaces and blank regions. Nothing panicked.
- One family of 1,000,000 listings in 5,570 regions, changing the step, the guide and `min_sellers` one at a time. `Market.new` took at most 2.6 s, and a step changed that little.

## 2027-01-08, second review, at ce48255
The code is the same as above, so that bug still stands. This review looked elsewhere, and found two more, of which the second is slight. The cases have the same defaults, and are in Jalisco unless they say otherwise.

### Bug: where many honest sellers ask 9,999, a few jokes set the price for the whole country
**Input.** Five sellers ask 9,500, 9,800, 10,000, 10,200 and 10,500. Twenty in Sonora ask 9,999. Five jokers in Jalisco ask 500.

**The right answer** is near 10,000, where 25 of the 30 sellers are. Without the jokes, the program gives 9,620, 9,990, 10,400. At worst it could refuse.

Rule 6 in NOTES.md says that a few jokes can't drag my suggestion away, within README.md's limits. Those let jokes win where too few sellers list the phone, or where they're most of the country's prices, and neither is so here. The owner did settle that 9,999 stays doubtful, but what that ticket accepted was a refusal, and here five ordinary prices back the 9,999s. The answer does follow README.md's steps 6 and 7, so those clash with rule 6 too.

**The program gave 500, 500, 500**, from `exact` with 5 prices used. A phone in Sonora, where every seller asks 9,999, also got 500, from `other_regions`.

More honest sellers at 9,999 don't help, and jokers in another region can overrule a sound local answer:

| Honest prices | Jokes | With 9,998 in place of 9,999 | As given |
|-|-|-|-|
| The five, and 20 at 9,999 in Sonora | 6 at 500 | 9,620, 9,990, 10,400 | **500 for all three** |
| The five, and 1,000 at 9,999 in Sonora | 5 at 500 | 9,620, 9,990, 10,400 | **500 for all three** |
| 15 at 9,300, 9,400 and so on up to 10,700, and 60 at 9,999 | 15 at 500 in Sonora | 9,710, 10,000, 10,300 | **500 for all three**, from `other_regions` |

### Slight bug: a price at just 1.5 times the median isn't always believed
**Input.** Four sellers ask 8,550, and one asks 12,825.

**The right answer** is a range from all five, since README.md's step 6 says that the fence is at least a factor of 1.5 away. Four at 8,500 and one at 12,750 do get one.

**The program refused**, with 5 items, 5 sellers and 4 used. With 12,820 it gives a range.

### For the owner to decide
These follow README.md or NOTES.md, but could hurt a seller.
1. **After a fall in price, old advertisements overrule every fresh one.** Ten sellers ask 5,300 to 5,750 today, which alone gives 5,360, 5,520, 5,690. Add fifteen in the same region who asked 8,800 to 9,080 85 days ago, and it's 8,800, 8,940, 9,080 from `older`, with none of today's prices used. The country's check ignores age. README.md's limits name a region that differs from the country, but not a price that has changed.
2. **A slip in a rate gives no warning.** With the dollar as the base, five listings from yesterday around 4,800 pesos give 48,000 if today's rate is typed as 175 after yesterday's 17.5. With the rate upside down, five around 275 dollars give 15.70 pesos. Nothing is set aside. README.md warns of this for a guide, but not for rates.
3. **A withdrawn price is still used.** If a listing at 5,000 is given again ten days later, with the same id and a price of 1, the 5,000 is the strongest comparable, while `set_aside` names that id as a placeholder.
4. **A broken phone hides its seller's working one.** If one of five sellers later lists the same model and storage for parts, their good phone is set aside as a repost, and I'm refused.

### What else was tried, and held
- Markets built from known prices: 300 of up to 140,000 listings, in three currencies, with up to 1% inflation a day, a full guide, reposts and up to 15% absurd jokes. Of 4,423 suggestions with no step, the median was 0.4% from the known price. Where honest prices had no scatter, the worst was 0.03% from it.
- All 12,000 answers on those markets were the same with and without AVX-512, on 1, 3 and 4 cores, in a development build, and in JavaScript.
- One family of 2^23 listings and one of 10,000,000, which took 2.3 s to prepare. A million with widely spaced ids, 500-byte fingerprints, long regions of their own, or one chain of reposts each took under a second. Appraising from several threads at once changed no answer.
- Names: "S23" and "S23+" stay apart, and full-width letters and no-break spaces match plain ones. A doubled inner space makes another model.
- The demo runs, and the daily job takes about the times that README.md gives for four cores.
