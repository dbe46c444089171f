// Makes room among size classes, by joining the neighbors that cost them all the least certainty.
import ./gaps { Gaps }
import ./size_class {
  SizeClass, count_of, gap_of, is_as_coarse, least_excess_of, most_excess_of, sum_of, totals_fit,
}
import ./zeros { keeps_zeros_apart, zeros_apart_in }

part proofs/joining

// A join of the class at `left` with the next one, as it would have gone when it was proposed.
type Proposal { loss: i128, width: Int, left: Size, count: Int }

// Where a class's neighbors are, now that some of the places between may be empty.
type Links { previous: Size?, next: Size? }

// The classes in order of size. A join leaves its result in the left place and empties the right.
type Row {
  places: List<SizeClass?>,
  links: List<Links>,
  proposals: Heap<Proposal>,

  // These are from before the first join. If they were kept up to date, one join could change the
  // loss of every other, and making room would take quadratic time.
  gaps: Gaps,
}
  claim totals_fit(classes_in(@places))
  claim every threshold: Int {
    @gaps.exactly_at(threshold) <= gap_of(classes_in(@places), threshold)
  }

  claim @links.size == @places.size
  claim every proposal in @proposals.items() { proposal.left < @places.size }
  claim every at, link in @links {
    if link.next is some(next) { at < next < @places.size }
  }

  claim every at, link in @links {
    if link.previous is some(previous) { previous < at }
  }

  // A class and its next neighbor are linked both ways, and the places between them are empty.
  claim every at, link in @links {
    if @places[at] is not none and link.next is some(next) {
      @places[next] is not none and @links[next].previous == at
    }
  }

  claim every at, link in @links {
    every between in at + 1..(link.next else @places.size) {
      @places[at] is none or @places[between] is none
    }
  }

  // The heap is in order, and a proposal that passes for up to date has its pair's loss and width.
  claim is_heap(@proposals.items(), is_cheaper)
  claim every proposal in @proposals.items() { @is_sound(proposal) }

// Joins classes until at most `target` are left.
internal fn join_down_to(take classes: List<SizeClass>, target: Int) -> List<SizeClass> {
  require target >= 1
  proved require totals_fit(classes)
  claim result.size == min((old classes).size, target)
  claim is_joined_from(result, old classes)

  sort_by_size(edit classes)
  proof size_class.reordering_is_as_coarse(classes, old classes)
  var row = Row.of(classes)
  for joins in 0..classes.size - target {
    invariant classes_in(row.places).size == classes.size - joins
    invariant is_joined_from(classes_in(row.places), classes)

    // So the heap can't run out while there are two classes.
    invariant every at in 0..row.places.size { row.is_proposed(at) }

    row.join_cheapest()
  }

  row.places.filter_map(place => place)
}

// Where amounts thin out toward the top, as they usually do, a class's largest says most about its
// width. Sorting by the smallest would put wide classes beside crowded ones.
internal fn sort_by_size(edit classes: [SizeClass]) {
  classes.sort_by(class => (class.largest, class.smallest))
}

// Estimates what a join costs the whole summary, at the amount where the joined class's gap is
// widest. The gap is squared, so widening it costs more where other classes have made it wide.
fn loss_of(first: SizeClass, second: SizeClass, gaps: Gaps) -> i128 {
  proved require totals_fit([first, second]) and widening_fits(first, second, gaps)
  claim result >= 0 and result == loss_by_rule(first, second, gaps)

  joined = first.joined(second)
  peak = joined.peak()
  own = first.gap_at(peak) + second.gap_at(peak)
  widening = joined.gap_at(peak) - own
  prove own == gap_of([first, second], peak) and widening == gap_of([joined], peak) - own
  if widening == 0 { return 0 }

  // The two's own gap is the wider if they've grown by joins since `gaps` was measured.
  before = max(gaps.at(peak), own)
  after = before + widening
  i128(after) * after - i128(before) * before
}

// Small classes often join at no loss. The narrowest goes first then, as it'll lose least later.
fn is_cheaper(a: Proposal, b: Proposal) -> Bool {
  (a.loss, a.width, a.left) < (b.loss, b.width, b.left)
}

fn Row.of(classes: [SizeClass]) -> Row {
  proved require totals_fit(classes)
  claim classes_in(result.places) == classes
  claim every threshold: Int {
    result.gaps.exactly_at(threshold) == gap_of(classes, threshold)
  }

  claim every at in 0..result.places.size { result.is_proposed(at) }

  links = List.filled_by(classes.size, at => Links {
    previous: Size.of(at - 1),
    next: if at + 1 < classes.size { at + 1 } else { none },
  })

  places = classes.map(class => some(class))
  var row = Row { places, links, proposals: Heap(), gaps: Gaps.of(classes) }
  for left in 0..classes.size { row.propose(left) }

  row
}

fn Row.propose(edit self, left: Size) {
  proved require left < @places.size
  claim @places == old @places and @links == old @links and identical(@gaps, old @gaps)
  claim @is_proposed(left)
  claim every at in 0..@places.size {
    if (old self).is_proposed(at) { @is_proposed(at) }
  }

  (first, second) = @pair_at(left) else return
  proof any_widening_fits(self, left, @links[left].next else 0)
  joined = first.joined(second)
  loss = loss_of(first, second, @gaps)
  width = joined.largest - joined.smallest
  @proposals.push(Proposal { loss, width, left, count: joined.count }, is_cheaper)
}

fn Row.pair_at(self, left: Size) -> (SizeClass, SizeClass)? {
  proved require left < @places.size
  claim @count_of_pair(left)
    == if result is some((first, second)) { first.count + second.count } else { 0 }
  claim if result is some((first, second)) { totals_fit([first, second]) } by {
    any_two_fit(@places, left, @links[left].next else 0)
  }

  (try @places[left], try @places[try @links[left].next])
}

// Returns the left place of the cheapest pair, and drops the proposals that are out of date. A
// join always raises a count, so a pair whose count hasn't changed is the one that was proposed.
fn Row.pop_cheapest(edit self) -> Size {
  proved require classes_in(@places).size >= 2
  proved require every at in 0..@places.size { @is_proposed(at) }
  claim @places == old @places and @links == old @links and identical(@gaps, old @gaps)
  claim @count_of_pair(result) > 0
  claim is_cheapest(@places, @links, @gaps, result)
  claim every at in 0..@places.size { at == result or @is_proposed(at) }

  proof two_classes_make_a_pair(self)
  loop {
    invariant every at in 0..@places.size { @is_proposed(at) }
    decreases @proposals.size

    spec before = self
    proposal = @proposals.pop(is_cheaper) else panic("every two neighbors have a proposal")
    (first, second) = @pair_at(proposal.left) else continue
    if first.count + second.count == proposal.count {
      proof first_proposal_is_cheapest(before, proposal)
      return proposal.left
    }
  }
}

fn Row.join_cheapest(edit self) {
  proved require classes_in(@places).size >= 2
  proved require every at in 0..@places.size { @is_proposed(at) }
  claim every at in 0..@places.size { @is_proposed(at) }
  claim classes_in(@places).size == classes_in(old @places).size - 1
  claim is_joined_from(classes_in(@places), classes_in(old @places)) and identical(@gaps, old @gaps)
  claim any first in 0..@places.size {
    is_cheapest(old @places, old @links, @gaps, first)
      and (old @links)[first].next is some(second)
      and @places[second] is none
      and every at in 0..@places.size {
        at == first or at == second or @places[at] == (old @places)[at]
      }
  }

  left = @pop_cheapest()
  right = @links[left].next else panic("a pair has a right place")
  join_places(edit @places, left, right)
  proof joins_only_widen_gaps(classes_in(@places), classes_in(old @places))

  @links[left].next = @links[right].next
  if @links[left].next is some(next) { @links[next].previous = left }

  // A pair that the join changed is gone, or has more members than it was proposed with.
  prove every at in 0..@places.size {
    @count_of_pair(at) == 0
      or @count_of_pair(at) > (old self).count_of_pair(at) > 0
      or (@count_of_pair(at) == (old self).count_of_pair(at)
        and cost_at(@places, @links, @gaps, at) == cost_at(old @places, old @links, @gaps, at))
  }

  if @links[left].previous is some(previous) { @propose(previous) }
  @propose(left)
}

fn join_places(edit places: [SizeClass?], left: Size, right: Size) {
  proved require totals_fit(classes_in(places))
  proved require left < right < places.size
    and places[left] is not none
    and places[right] is not none
  claim places[left] is not none and places[right] is none
  claim every at in 0..places.size { at == left or at == right or places[at] == (old places)[at] }
  claim if places[left] is some(joined)
      and (old places)[left] is some(first)
      and (old places)[right] is some(second) {
    joined.count == first.count + second.count
  }

  claim classes_in(places).size == classes_in(old places).size - 1
  claim is_joined_from(classes_in(places), classes_in(old places))

  proof emptying_removes_one(places, right)
  second = places[right].take() else panic("a pair has two classes")
  proof emptying_removes_one(places, left)
  first = places[left].take() else panic("a pair has two classes")
  spec others = classes_in(places)
  joined = first.joined(second)
  places[left] = joined
  proof emptying_removes_one(places, left)
  proof one_join(classes_in(places), classes_in(old places), others, first, second, joined)
}

// The claims are written in terms of these definitions, which are never compiled.

// What any joins keep true. They can't mix anyone with 0 in, unless they're given a class of 0.
internal spec fn is_joined_from(after: [SizeClass], before: [SizeClass]) -> Bool {
  is_as_coarse(after, before) and (keeps_zeros_apart(after, before) or zeros_apart_in(before) > 0)
}

// Whether the summary's gap would still be an Int after this join.
spec fn widening_fits(first: SizeClass, second: SizeClass, gaps: Gaps) -> Bool {
  every threshold: Int {
    threshold < 0
      or gaps.exactly_at(threshold) + first.sum + second.sum - gap_of([first, second], threshold)
        <= Int.max_value()
  }
}

spec fn classes_in(places: [SizeClass?]) -> [SizeClass] { places.filter_map(place => place) }

// How many members the class at `left` and its next neighbor have, or 0 if there's no such pair.
spec fn Row.count_of_pair(self, left: Int) -> Int {
  some(some(first)) = @places.get(left) else return 0
  some(right) = @links.get(left)?.next else return 0
  some(some(second)) = @places.get(right) else return 0
  first.count + second.count
}

// Whether the pair at `left`, if there is one, has a proposal that's up to date.
spec fn Row.is_proposed(self, left: Int) -> Bool {
  @count_of_pair(left) == 0 or has_proposal(@proposals.items(), left, @count_of_pair(left))
}

spec fn has_proposal(proposals: [Proposal], left: Int, count: Int) -> Bool {
  proposals.count(proposal => proposal.left == left and proposal.count == count) > 0
}

// Whether the proposal is for the pair as it is now, or else can be told apart by its count.
spec fn Row.is_sound(self, proposal: Proposal) -> Bool {
  count = @count_of_pair(proposal.left)
  count == 0
    or proposal.count < count
    or (proposal.count == count
      and cost_at(@places, @links, @gaps, proposal.left)
        == Cost { loss: proposal.loss, width: proposal.width })
}

spec data Cost { loss: Int, width: Int }

// What it would cost to join the class at `left` with its next neighbor, if there's such a pair.
spec fn cost_at(places: [SizeClass?], links: [Links], gaps: Gaps, left: Int) -> Cost? {
  some(some(first)) = places.get(left) else return none
  some(right) = links.get(left)?.next else return none
  some(some(second)) = places.get(right) else return none
  width = max(first.largest, second.largest) - min(first.smallest, second.smallest)
  Cost { loss: loss_by_rule(first, second, gaps), width }
}

spec fn is_cheapest(places: [SizeClass?], links: [Links], gaps: Gaps, left: Int) -> Bool {
  opaque

  cost_at(places, links, gaps, left) is some(cost) and every at in 0..places.size {
    if cost_at(places, links, gaps, at) is some(other) {
      (cost.loss, cost.width, left) <= (other.loss, other.width, at)
    }
  }
}

// The rule in NOTES.md.
spec fn loss_by_rule(first: SizeClass, second: SizeClass, gaps: Gaps) -> Int {
  opaque

  if first.count + second.count > Int.max_value() or first.sum + second.sum > Int.max_value() {
    return 0
  }

  joined = first.joined(second)
  at = joined.peak()
  before = max(gaps.exactly_at(at), gap_of([first, second], at))
  after = before + gap_of([joined], at) - gap_of([first, second], at)
  after * after - before * before
}
