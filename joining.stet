// Makes room among size classes, by joining the neighbors that lose the least certainty.
import ./size_class { SizeClass, covers }

// A join of the class at `left` with the next one, as it would have gone when it was proposed.
type Proposal { loss: i128, width: Int, left: Size, count: Int }

// Where a class's neighbors are, now that some of the places between may be empty.
type Links { previous: Size?, next: Size? }

// The classes in order of size. A join leaves its result in the left place and empties the right.
type Row { places: List<SizeClass?>, links: List<Links>, proposals: Heap<Proposal> }

// Joins classes until at most `target` are left. Their counts, and their sums, have to fit in an
// Int together.
internal fn join_down_to(take classes: List<SizeClass>, target: Int) -> List<SizeClass> {
  require target >= 1
  claim result.size == min((old classes).size, target)
  claim covers(result, old classes)

  sort_by_size(edit classes)
  var row = Row.of(classes)
  for joins in 0..classes.size - target {
    invariant classes_in(row.places).size == classes.size - joins
      and covers(classes_in(row.places), classes)

    row.join_cheapest()
  }

  row.places.filter_map(place => place)
}

// Where amounts thin out toward the top, as they usually do, a class's largest says most about its
// width. Sorting by the smallest would put wide classes beside crowded ones.
internal fn sort_by_size(edit classes: [SizeClass]) {
  classes.sort_by(class => (class.largest, class.smallest))
}

// It's squared so that one wide gap counts for more than several narrow ones.
fn uncertainty(class: SizeClass) -> i128 {
  gap = i128(class.widest_gap())
  gap * gap
}

// Small classes often join at no loss. The narrowest goes first then, as it'll lose least later.
fn is_cheaper(a: Proposal, b: Proposal) -> Bool {
  (a.loss, a.width, a.left) < (b.loss, b.width, b.left)
}

fn Row.of(classes: [SizeClass]) -> Row {
  claim classes_in(result.places) == classes

  links = List.filled_by(classes.size, at => Links {
    previous: Size.of(at - 1),
    next: if at + 1 < classes.size { at + 1 } else { none },
  })

  var row = Row { places: classes.map(class => some(class)), links, proposals: Heap() }
  for left in 0..classes.size { row.propose(left) }
  row
}

fn Row.propose(edit self, left: Size) {
  (first, second) = @pair_at(left) else return
  joined = first.joined(second)
  loss = uncertainty(joined) - uncertainty(first) - uncertainty(second)
  width = joined.largest - joined.smallest
  @proposals.push(Proposal { loss, width, left, count: joined.count }, is_cheaper)
}

fn Row.pair_at(self, left: Size) -> (SizeClass, SizeClass)? {
  (try @places[left], try @places[try @links[left].next])
}

// Returns the left place of the cheapest pair, and drops the proposals that are out of date. A
// join always raises a count, so a pair whose count hasn't changed is the one that was proposed.
fn Row.pop_cheapest(edit self) -> Size {
  claim @places == old @places

  loop {
    decreases @proposals.size

    proposal = @proposals.pop(is_cheaper) else panic("every two neighbors have a proposal")
    (first, second) = @pair_at(proposal.left) else continue
    if first.count + second.count == proposal.count { return proposal.left }
  }
}

fn Row.join_cheapest(edit self) {
  claim classes_in(@places).size == classes_in(old @places).size - 1
  claim covers(classes_in(@places), classes_in(old @places))

  left = @pop_cheapest()
  right = @links[left].next else panic("a pair has a right place")
  join_places(edit @places, left, right)

  @links[left].next = @links[right].next
  if @links[left].next is some(next) { @links[next].previous = left }
  if @links[left].previous is some(previous) { @propose(previous) }
  @propose(left)
}

fn join_places(edit places: [SizeClass?], left: Size, right: Size) {
  claim classes_in(places).size == classes_in(old places).size - 1
  claim covers(classes_in(places), classes_in(old places))

  proof emptying_removes_one(places, right)
  second = places[right].take() else panic("a pair has two classes")
  proof emptying_removes_one(places, left)
  first = places[left].take() else panic("a pair has two classes")
  spec emptied = places
  places[left] = first.joined(second)
  proof emptying_removes_one(places, left)
  prove places.with_item_at(left, none) == emptied
}

spec fn classes_in(places: [SizeClass?]) -> [SizeClass] { places.filter_map(place => place) }

proof fn emptying_removes_one(places: [SizeClass?], at: Int) {
  claim if places.get(at) is some(some(class)) {
    is_permutation(classes_in(places), classes_in(places.with_item_at(at, none)) + [class])
  }

  if places.get(at) is some(some(class)) {
    before = places[..at]
    after = places[at + 1..]
    prove places.with_item_at(at, none) == before + [none] + after
    prove classes_in(places) == classes_in(before) + [class] + classes_in(after)
    prove classes_in(places.with_item_at(at, none)) == classes_in(before) + classes_in(after)
  }
}
