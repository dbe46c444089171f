// Finds the amounts at many ranks, without looking at every class for each of them.
part of ranks

// A class and those that follow it, up to the first that has a smaller amount than any of its own.
// So if all of its members have at least some amount, so do all of the stretch's.
type Stretch { stop: Size, members: Count }

// The classes in order of their largest amounts, with the stretch that starts at each.
pub type RankIndex { pub readonly classes: [SizeClass], stretches: List<Stretch> }
  claim totals_fit(@classes) and are_in_order(@classes) and @stretches.size == @classes.size
  claim every at, stretch in @stretches { is_stretch(@classes, at, stretch.stop, stretch.members) }

internal fn RankIndex.of(classes: [SizeClass]) -> RankIndex {
  proved require totals_fit(classes) and are_in_order(classes)
  claim result.classes == classes

  var stretches = List.filled(classes.size, Stretch { stop: 0, members: 0 })
  for at, class in reverse classes {
    invariant every done in at..classes.size {
      is_stretch(classes, done, stretches[done].stop, stretches[done].members)
    }

    // A stretch that's taken in here is never looked at again, so building them all is linear.
    var stop = at + 1, members = class.count
    while stop < classes.size and classes[stop].smallest >= class.smallest {
      invariant is_stretch(classes, at, stop, members)
      decreases classes.size - stop

      members += stretches[stop].members
      stop = stretches[stop].stop
    }

    stretches[at] = Stretch { stop, members }
  }

  RankIndex { classes, stretches }
}

internal fn RankIndex.bounds_at(self, rank: Int) -> Bounds {
  proved require 1 <= rank <= count_of(@classes)
  claim is_end_at_rank(@classes, rank, :low, result.low)
  claim is_end_at_rank(@classes, rank, :high, result.high)
  claim if have_single_amounts(@classes) { result.low == result.high } by {
    single_amounts_settle_a_rank(@classes, rank, result)
  }

  Bounds { low: @amount_at(rank, :low), high: @amount_at(rank, :high) }
}

// This is the search that `amount_at` makes, with a quicker count at each step.
internal fn RankIndex.amount_at(self, rank: Int, end: End) -> Amount {
  proved require 1 <= rank <= count_of(@classes)
  claim is_end_at_rank(@classes, rank, end, result)

  highest = @classes[@classes.size - 1].largest
  found = highest.partition_point(amount => @members_from(amount + 1, end) >= rank)
  proof search_finds_the_end(@classes, rank, end, found, highest)
  found
}

// Returns one end of the bounds on how many have at least the amount. The classes below it are
// skipped, and those above it are counted a stretch at a time. Unless classes overlap, that leaves
// at most one class and one stretch.
fn RankIndex.members_from(self, amount: Int, end: End) -> Count {
  claim result == members_from(@classes, amount, end)

  var at = @classes.partition_point(class => class.largest < amount), members = 0
  while at < @classes.size {
    invariant 0 <= at <= @classes.size and members == members_from(@classes[..at], amount, end)
    decreases @classes.size - at

    if @classes[at].smallest >= amount {
      members += @stretches[at].members
      at = @stretches[at].stop
    } else {
      members += at_least_in(@classes[at], amount, end).members
      at += 1
    }
  }

  members
}

// The claims are written in terms of these definitions, which are never compiled.

// Whether the classes from `start` up to `stop` have so many members, and none with a smaller
// amount than the first class's smallest.
spec fn is_stretch(classes: [SizeClass], start: Int, stop: Int, members: Int) -> Bool {
  0 <= start < stop <= classes.size
    and members == count_of(classes[start..stop])
    and every at in start..stop { classes[at].smallest >= classes[start].smallest }
}
