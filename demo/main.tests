test "the demo's report" {
  expect report() == """
    Ask 419000.00 ARS, or from 389000.00 to 451000.00.
    Used 6 of 8 sellers, in scope other_regions.
      Listing 2: 430000.00 ARS, with weight 0.9800
      Listing 3: 405000.00 ARS, with weight 0.9300
      Listing 4: 407142.86 ARS, with weight 0.7900
    Set aside listing 1: repost
    Set aside listing 8: placeholder
    Set aside listing 11: stale
    Set aside listing 12: no_rate
    """
}
