// Why inserting classes loses nothing, and what making room keeps.
part of class_set

internal proof fn one_more_loses_nothing(
  after: [SizeClass],
  so_far: [SizeClass],
  before: [SizeClass],
  class: SizeClass,
) {
  require loses_nothing(so_far, before), loses_nothing(after, so_far + [class])
  claim loses_nothing(after, before + [class])

  prove (before + [class]).without(before.size) == before
  prove (so_far + [class]).without(so_far.size) == so_far

  size_class.coarser_but_for_one(so_far, before + [class], before.size)
  size_class.coarser_but_for_one(before, so_far + [class], so_far.size)
}

proof fn joining_in_place_is_as_certain(
  items: [SizeClass],
  at: Int,
  class: SizeClass,
  joined: SizeClass,
) {
  require 0 <= at < items.size, size_class.is_join(joined, items[at], class)
  require joined.smallest == joined.largest
  claim is_as_certain(items.with_item_at(at, joined), items + [class])

  others = items.without(at)
  size_class.reordering_is_as_certain(others + [items[at]] + [class], items + [class])
  size_class.joining_equals_is_as_certain(others, items[at], class, joined)
  size_class.reordering_is_as_certain(items.with_item_at(at, joined), others + [joined])
}

proof fn each_amount_has_one_class(set: ClassSet, distinct: [Int]) {
  require have_only(set.items, distinct)
  claim set.items.size <= distinct.size

  pigeonhole(set.items, class => Int(class.smallest), distinct)
}

// Once the class of 0 is set aside, no join of the others can mix its members in.
proof fn setting_aside_and_joining(
  before: [SizeClass],
  place: Size?,
  aside: [SizeClass],
  joined: [SizeClass],
) {
  require if place is some(at) { at < before.size and aside == [before[at]] } else { aside == [] }
  require is_joined_from(joined, all_but(before, place))
  claim is_as_coarse(aside + joined, before)
  claim if zeros_apart_in(all_but(before, place)) == 0 { keeps_zeros_apart(aside + joined, before) }

  if place is some(at) {
    size_class.coarser_but_for_one(joined, before, at)
    size_class.reordering_is_as_coarse(aside + joined, joined + aside)
  }
}
