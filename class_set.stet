// The classes of a summary. Members who have the same amount share a class, at no loss.
import ./joining
import ./size_class { SizeClass }

pub type ClassSet {
  pub readonly items: List<SizeClass> = [],  // These are in no particular order.
  place_of_amount: Map<Int, Size> = Map(),   // This finds each class that has only one amount.
}

internal fn ClassSet.new() -> ClassSet { ClassSet {} }

// All the counts, and all the sums, have to fit in an Int together.
internal fn ClassSet.insert(edit self, class: SizeClass) {
  if class.has_one_amount() {
    at = @place_of_amount.get_or_insert(class.smallest, @items.size)
    if at < @items.size {
      @items[at] = @items[at].joined(class)
      return
    }
  }

  @items.push(class)
}

// If there are more than `max_classes`, joins them down to half as many. Freeing just one place
// would mean ranking the joins again for each new amount.
internal fn ClassSet.make_room(edit self, max_classes: Int) {
  require max_classes >= 1

  if @items.size <= max_classes { return }
  kept = joining.join_down_to(replace(edit @items, []), max_classes.ceil_div(2))
  @place_of_amount.clear()
  for class in kept { @insert(class) }
}
