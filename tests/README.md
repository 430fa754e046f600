# The tests
`stet test` runs every .tests file. `stet test --scripts` also runs the programs in test/, which are built as a user would build the package, and are given markets too large for an ordinary test.

| Where | What it tests |
|-|-|
| fairprice.tests | The basics, through the package's public calls. |
| tests/*.tests | One subject each, through the same calls. |
| src/*.tests | The insides of the module that has the same name. |
| test/*.stet | The built package, at full size. Stet looks for scripts in a folder of just this name. |

## In this folder
| File | Subject |
|-|-|
| country.tests | The country's check of a region's prices. |
| fence.tests | Which prices a fence believes, and which of two fences stands. |
| guide.tests | Corrections by a price guide. |
| harms.tests | What must never happen to a seller, whatever the plain version says. |
| heaviest.tests | The limit on one seller's weight. |
| jokes.tests | Generated joke prices. |
| limits.tests | The cases that the package's README.md gives as limits. |
| plain.tests | That every answer is the plain version's. |
| reposts.tests | Which listing stands when an item is reposted at a joke price. |
| step.tests | Rounding to a price step. |

The other files are helpers. A script can import only those that end in .stet.

| File | What it gives |
|-|-|
| fixtures.tests | Listings and markets that are written by hand. Look here before you write a helper. |
| ballots.tests | Votes made directly from levels and weights, for the tests in src/. |
| shelves.tests | Shelves made directly from items, by hand or at random, for the tests in src/. |
| sample.stet | Random markets, guides and steps. |
| national.stet | A national site's listings, which bench/daily.stet uses too. |
| plain.stet | The plain version, which follows the package's rules slowly and obviously. |
| comparison.stet | A check of the package's answers against the plain version's. |
| harms.stet | A search for broken rules, from nothing but the listings and the answers. |

plain.stet and harms.stet share only types with the package. Keep it so, or one slip could change both the code and its check.

## In test/
| Script | What it does |
|-|-|
| plain_*.stet | Each compares one kind of large market with the plain version. |
| harms_in_batches.stet | Runs harms.stet on a market of several batches, and reposts every listing. |
| shapes.stet | Checks that no market of an unusual shape is slow to prepare. |
