# Timings
daily.stet times a national site's daily job, and prints a digest of every answer, so that two builds can be compared. main.stet times other sizes of market.

These times are for 1,000,000 listings in 150 families, by `stet build bench/daily.stet -o tmp/daily && tmp/daily 1000000 50000`. Add a price step in pesos, such as `10000`, and then `guided` for a guide. They're from a shared AMD EPYC with AVX-512. They vary by a third between runs, which is more than a price step changes them.

| Cores | Guide | `Market.new` | 50,000 appraisals, one at a time | Peak memory, with 250 MB of listings |
|-|-|-|-|-|
| 4 | no | 77 ms | 43 ms | 347 MB |
| 4 | yes | 101 ms | 71 ms | 350 MB |
| 1 | no | 224 ms | 47 ms | 340 MB |
| 1 | yes | 296 ms | 82 ms | 340 MB |
