// The rule that those who have nothing are kept apart from the payers. They have a class of their
// own, the class of 0, which is never joined to another. Nothing here is compiled.
import ./size_class { SizeClass }

// The rule applies if this is so. A summary with a single class has to join everyone.
internal spec fn has_place_for_zeros(max_classes: Int) -> Bool { max_classes >= 2 }

// The rule itself: the class of 0 has as many members as before, and if no class mixed 0 with
// larger amounts, none does now.
internal spec fn keeps_zeros_apart(after: [SizeClass], before: [SizeClass]) -> Bool {
  zeros_apart_in(after) == zeros_apart_in(before)
    and (are_unmixed(after) or not are_unmixed(before))
}

// How many members are in a class in which everyone has 0.
internal spec fn zeros_apart_in(classes: [SizeClass]) -> Int {
  classes.sum(class => if class.largest == 0 { class.count } else { 0 })
}

// Whether no class mixes 0 with larger amounts.
internal spec fn are_unmixed(classes: [SizeClass]) -> Bool {
  every class in classes { class.smallest > 0 or class.largest == 0 }
}
