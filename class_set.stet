// The classes of a summary. Members who have the same amount share a class, at no loss.
import ./joining { is_joined_from }
import ./size_class {
  SizeClass, have_no_repeats, have_only, is_as_certain, is_as_coarse, totals_fit,
}
import ./zeros { has_place_for_zeros, keeps_zeros_apart, zeros_apart_in }

part proofs/class_set

pub type ClassSet {
  pub readonly items: List<SizeClass> = [],  // These are in no particular order.
  place_of_amount: Map<Int, Size> = Map(),   // This finds each class that has only one amount.
}
  claim every at, class in @items {
    if class.smallest == class.largest { @place_of_amount.get(class.smallest) == at }
  }

  claim every amount, at in @place_of_amount {
    at < @items.size and @items[at].smallest == amount and @items[at].largest == amount
  }

internal fn ClassSet.new() -> ClassSet { ClassSet {} }

internal fn ClassSet.insert_all(edit self, classes: [SizeClass]) {
  proved require totals_fit(@items + classes)
  claim loses_nothing(@items, old @items + classes)

  proof size_class.reordering_is_as_coarse(@items, @items)
  for at, class in classes {
    invariant loses_nothing(@items, old @items + classes[..at])

    spec before = @items
    @insert(class)
    proof one_more_loses_nothing(@items, before, old @items + classes[..at], class)
    prove old @items + classes[..at + 1] == old @items + classes[..at] + [class]
  }
}

// Only `insert_all` calls this, so it's inlined there. A second caller slowed merges by a fifth.
fn ClassSet.insert(edit self, class: SizeClass) {
  proved require totals_fit(@items + [class])
  claim loses_nothing(@items, old @items + [class])

  if class.has_one_amount() {
    at = @place_of_amount.get_or_insert(class.smallest, @items.size)
    if at < @items.size {
      proof joining_in_place_is_as_certain(@items, at, class, @items[at].joined(class))
      @items[at] = @items[at].joined(class)
      return
    }
  }

  @items.push(class)
}

// If there are more than `max_classes`, joins them down to half as many. Freeing just one place
// would mean ranking the joins again for each new amount. The class of 0 is kept beside that half.
internal fn ClassSet.make_room(edit self, max_classes: Int) {
  require max_classes >= 1
  proved require totals_fit(@items)
  claim is_as_coarse(@items, old @items) and @items.size <= max_classes
  claim if has_place_for_zeros(max_classes) { keeps_zeros_apart(@items, old @items) }
  claim if old @items.size <= max_classes { identical(self, old self) }
  claim every distinct: List<Int> {
    if distinct.size <= max_classes and have_only(old @items, distinct) {
      identical(self, old self)
    }
  } by {
    each_amount_has_one_class(old self, distinct)
  }

  if @items.size <= max_classes { return }
  zeros_at = @class_to_keep_apart(max_classes)
  var others = replace(edit @items, [])
  @place_of_amount = Map()  // Clearing it would keep all the memory that a large merge took.

  // The others have to stay in order, since that settles ties.
  if zeros_at is some(at) { @insert_all([others.remove(at)]) }
  joined = joining.join_down_to(others, max_classes.ceil_div(2))
  proof setting_aside_and_joining(old @items, zeros_at, @items, joined)
  @insert_all(joined)
}

// Returns the place of the class of 0, if there is one and the limit leaves room for another class.
fn ClassSet.class_to_keep_apart(self, max_classes: Int) -> Size? {
  claim if result is some(at) { has_place_for_zeros(max_classes) and at < @items.size }
  claim if has_place_for_zeros(max_classes) { zeros_apart_in(all_but(@items, result)) == 0 }

  if max_classes < 2 { none } else { @place_of_amount.get(0) }
}

// The claims are written in terms of these definitions, which are never compiled.

// Whether `after` is `before`, except that classes with the same single amount may have become one.
internal spec fn loses_nothing(after: [SizeClass], before: [SizeClass]) -> Bool {
  is_as_certain(after, before)
    and after.size <= before.size
    and keeps_zeros_apart(after, before)
    and (after == before or not have_no_repeats(before))
    and every distinct: List<Int> {
      if have_only(before, distinct) { have_only(after, distinct) }
    }
}

spec fn all_but(classes: [SizeClass], place: Size?) -> [SizeClass] {
  if place is some(at) and at < classes.size { classes.without(at) } else { classes }
}
