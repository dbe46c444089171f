// Why inserting classes loses nothing, and what making room keeps.
part of class_set

internal proof fn one_more_loses_nothing(
  after: [SizeClass],
  so_far: [SizeClass],
  before: [SizeClass],
  class: SizeClass,
) {
  require loses_nothing(so_far, before), loses_nothing(after, so_far + [class])
  claim loses_nothing(after, before + [class])

  prove (before + [class]).without(before.size) == before
  prove (so_far + [class]).without(so_far.size) == so_far

  size_class.coarser_but_for_one(so_far, before + [class], before.size)
  size_class.coarser_but_for_one(before, so_far + [class], so_far.size)
  prove if have_no_repeats(before + [class]) { have_no_repeats(before) }
}

proof fn joining_in_place_is_as_certain(
  items: [SizeClass],
  at: Int,
  class: SizeClass,
  joined: SizeClass,
) {
  require 0 <= at < items.size, size_class.is_join(joined, items[at], class)
  require joined.smallest == joined.largest
  claim is_as_certain(items.with_item_at(at, joined), items + [class])

  others = items.without(at)
  size_class.reordering_is_as_certain(others + [items[at]] + [class], items + [class])
  size_class.joining_equals_is_as_certain(others, items[at], class, joined)
  size_class.reordering_is_as_certain(items.with_item_at(at, joined), others + [joined])
}

proof fn each_amount_has_one_class(set: ClassSet, distinct: [Int]) {
  require have_only(set.items, distinct)
  claim set.items.size <= distinct.size

  pigeonhole(set.items, class => Int(class.smallest), distinct)
}

// There's at most one class of 0, so none is among those that are joined.
proof fn setting_aside_keeps_zeros_apart(set: ClassSet, kept: [SizeClass]) {
  require if set.place_of_amount.get(0) is some(at) {
    kept.first() == set.items[at] and adds_no_zeros(kept[1..], set.items.without(at))
  } else {
    adds_no_zeros(kept, set.items)
  }

  claim keeps_zeros_apart(kept, set.items)

  if set.place_of_amount.get(0) is some(at) {
    joining_others_mixes_nobody(kept[1..], set.items.without(at))
  } else {
    joining_others_mixes_nobody(kept, set.items)  // Likewise if there's nothing to set aside.
  }
}

proof fn joining_others_mixes_nobody(joined: [SizeClass], others: [SizeClass]) {
  require adds_no_zeros(joined, others), every class in others { class.largest > 0 }
  claim keeps_zeros_apart(joined, others)
}
