// Why a tier's bounds hold the truth.
part of tiers

proof fn tier_lies_between_its_ends(ranked: [Int], above: Int, last: Int, least: Int, most: Int) {
  require is_ranked(ranked), 0 <= above < last <= ranked.size
  require least <= ranked[last - 1], ranked[above] <= most
  claim (last - above) * least <= held_in(ranked, above, last) <= (last - above) * most

  if above + 1 < last {
    tier_lies_between_its_ends(ranked, above, last - 1, least, most)
  }
}

internal proof fn order_of_classes_is_ignored(
  tier: Tier,
  a: [SizeClass],
  b: [SizeClass],
  above: Int,
) {
  require is_permutation(a, b), tier.is_right_for(a, above)
  claim tier.is_right_for(b, above)

  size_class.reordering_is_as_certain(a, b)
  prove every ranked: Members { could_rank(a, ranked) == could_rank(b, ranked) }
  prove have_single_amounts(a) == have_single_amounts(b)
}
