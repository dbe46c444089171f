// Why a tier's bounds hold the truth.
part of tiers

proof fn tier_lies_between_its_ends(ranked: [Int], above: Int, last: Int, least: Int, most: Int) {
  require is_ranked(ranked), 0 <= above < last <= ranked.size
  require least <= ranked[last - 1], ranked[above] <= most
  claim (last - above) * least <= held_in(ranked, above, last) <= (last - above) * most

  if above + 1 < last {
    tier_lies_between_its_ends(ranked, above, last - 1, least, most)
  }
}

proof fn real_top_is_between_curves(ranking: Ranking, ranked: Members, members: Int) {
  require could_rank(ranking.classes, ranked)
  claim ranked.amounts.size == ranking.lower.count
  claim top(ranking.lower.amounts(), members)
    <= top(ranked.amounts, members)
    <= top(ranking.upper.amounts(), members)

  Ranking { classes, lower, upper, index: _ } = ranking
  size_class.dealing_keeps_the_totals(ranked.amounts, classes, Int.max_value())
  size_class.dealt_top_is_between_curves(ranked.amounts, classes, lower, upper, members)
}

internal proof fn order_of_classes_is_ignored(
  tier: Tier,
  a: [SizeClass],
  b: [SizeClass],
  above: Int,
) {
  require is_permutation(a, b), tier.is_right_for(a, above)
  claim tier.is_right_for(b, above)

  size_class.reordering_is_as_certain(a, b)
  prove every ranked: Members { could_rank(a, ranked) == could_rank(b, ranked) }
  prove have_single_amounts(a) == have_single_amounts(b)
}
