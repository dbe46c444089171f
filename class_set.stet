// The classes of a summary. Members who have the same amount share a class, at no loss.
import ./joining
import ./size_class {
  SizeClass, adds_no_zeros, are_unmixed, covers, have_no_repeats, have_only, is_as_coarse,
  keeps_zeros_apart, totals_fit,
}

pub type ClassSet {
  pub readonly items: List<SizeClass> = [],  // These are in no particular order.
  place_of_amount: Map<Int, Size> = Map(),   // This finds each class that has only one amount.
}
  claim every at, class in @items {
    if class.smallest == class.largest { @place_of_amount.get(class.smallest) == at }
  }

  claim every amount, at in @place_of_amount {
    at < @items.size and @items[at].smallest == amount and @items[at].largest == amount
  }

internal fn ClassSet.new() -> ClassSet { ClassSet {} }

internal fn ClassSet.insert_all(edit self, classes: [SizeClass]) {
  proved require totals_fit(@items + classes)
  claim covers(@items, old @items + classes) and @items.size <= old @items.size + classes.size
  claim covers(old @items + classes, @items)  // No certainty is lost.
  claim is_as_coarse(@items, old @items + classes)
  claim keeps_zeros_apart(@items, old @items + classes)
  claim if have_no_repeats(old @items + classes) { @items == old @items + classes }
  claim every distinct: List<Int> {
    if have_only(old @items, distinct) and have_only(classes, distinct) {
      have_only(@items, distinct)
    }
  }

  for at, class in classes {
    invariant covers(@items, old @items + classes[..at]) and @items.size <= old @items.size + at
    invariant covers(old @items + classes[..at], @items)
    invariant is_as_coarse(@items, old @items + classes[..at])
    invariant keeps_zeros_apart(@items, old @items + classes[..at])
    invariant if have_no_repeats(old @items + classes) { @items == old @items + classes[..at] }
    invariant every distinct: List<Int> {
      if have_only(old @items, distinct) and have_only(classes, distinct) {
        have_only(@items, distinct)
      }
    }

    // Without these steps, the proof needs a long search.
    prove covers(@items + [class], old @items + classes[..at + 1])
    prove covers(old @items + classes[..at + 1], @items + [class])
    prove (old @items + classes[..at + 1]).without(old @items.size + at)
      == old @items + classes[..at]
    proof size_class.coarser_but_for_one(
      @items,
      old @items + classes[..at + 1],
      old @items.size + at,
    )
    @insert(class)
  }
}

fn ClassSet.insert(edit self, class: SizeClass) {
  proved require totals_fit(@items + [class])
  claim covers(@items, old @items + [class]) and @items.size <= old @items.size + 1
  claim covers(old @items + [class], @items)
  claim is_as_coarse(@items, old @items + [class])
  claim keeps_zeros_apart(@items, old @items + [class])
  claim if have_no_repeats(old @items + [class]) { @items == old @items + [class] }
  claim every distinct: List<Int> {
    if have_only(old @items, distinct) and have_only([class], distinct) {
      have_only(@items, distinct)
    }
  }

  if class.has_one_amount() {
    at = @place_of_amount.get_or_insert(class.smallest, @items.size)
    if at < @items.size {
      proof joining_in_place_is_coarser(@items, at, class, @items[at].joined(class))
      @items[at] = @items[at].joined(class)
      return
    }
  }

  @items.push(class)
}

// If there are more than `max_classes`, joins them down to half as many. Freeing just one place
// would mean ranking the joins again for each new amount. The class of 0 is kept beside that half,
// unless only one class is allowed.
internal fn ClassSet.make_room(edit self, max_classes: Int) {
  require max_classes >= 1
  proved require totals_fit(@items)
  claim covers(@items, old @items) and @items.size <= max_classes
  claim is_as_coarse(@items, old @items)
  claim if max_classes >= 2 { keeps_zeros_apart(@items, old @items) }
  claim if old @items.size <= max_classes { identical(self, old self) }
  claim every distinct: List<Int> {
    if distinct.size <= max_classes and have_only(old @items, distinct) {
      identical(self, old self)
    }
  } by {
    each_amount_has_one_class(old self, distinct)
  }

  if @items.size <= max_classes { return }
  target = max_classes.ceil_div(2)
  kept = if max_classes >= 2 and @place_of_amount.get(0) is some(at) {
    joining.join_all_but(replace(edit @items, []), at, target)
  } else {
    joining.join_down_to(replace(edit @items, []), target)
  }

  prove if max_classes >= 2 { keeps_zeros_apart(kept, old @items) } by {
    setting_aside_keeps_zeros_apart(old self, kept)
  }

  @place_of_amount = Map()  // Clearing it would keep all the memory that a large merge took.
  @insert_all(kept)
}

proof fn each_amount_has_one_class(set: ClassSet, distinct: [Int]) {
  require have_only(set.items, distinct)
  claim set.items.size <= distinct.size

  pigeonhole(set.items, class => Int(class.smallest), distinct)
}

// There's at most one class of 0, so none is among those that are joined.
proof fn setting_aside_keeps_zeros_apart(set: ClassSet, kept: [SizeClass]) {
  require if set.place_of_amount.get(0) is some(at) {
    kept.first() == set.items[at] and adds_no_zeros(kept[1..], set.items.without(at))
  } else {
    adds_no_zeros(kept, set.items)
  }

  claim keeps_zeros_apart(kept, set.items)

  if set.place_of_amount.get(0) is some(at) {
    joining_others_mixes_nobody(kept[1..], set.items.without(at))
  } else {
    joining_others_mixes_nobody(kept, set.items)  // Likewise if there's nothing to set aside.
  }
}

proof fn joining_others_mixes_nobody(joined: [SizeClass], others: [SizeClass]) {
  require adds_no_zeros(joined, others), every class in others { class.largest > 0 }
  claim keeps_zeros_apart(joined, others)
}

proof fn joining_in_place_is_coarser(
  items: [SizeClass],
  at: Int,
  class: SizeClass,
  joined: SizeClass,
) {
  require 0 <= at < items.size, size_class.is_join(joined, items[at], class)
  claim is_as_coarse(items.with_item_at(at, joined), items + [class])

  others = items.without(at)
  size_class.reordering_is_as_coarse(others + [items[at]] + [class], items + [class])
  size_class.joining_is_coarser(others, items[at], class, joined)
  size_class.reordering_is_as_coarse(items.with_item_at(at, joined), others + [joined])
}
