// How a summary is written as JSON or bytes, and read back.
part of concentration

// What's written of a summary, so that it can be merged in another process or on another day.
pub data SavedSummary { max_classes: ClassLimit, classes: List<SizeClass> }
  where classes.size <= max_classes

pub SavedSummary is Json, Bytes

pub Summary is StandIn {
  fn stand_in(self) -> SavedSummary {
    claim result.max_classes == @max_classes and result.classes == @set.items
    claim have_no_repeats(result.classes)

    SavedSummary { max_classes: @max_classes, classes: @set.items }
  }

  rejection = "must have a count and a total that fit in 63 bits"

  fn from_stand_in(take saved: SavedSummary) -> Summary? {
    spec classes = (old saved).classes

    claim (result is none) == not totals_fit(classes)
    claim if result is some(summary) { summary.is_read_from((old saved).max_classes, classes) }

    var summary = Summary.new(saved.max_classes)
    for at, class in saved.classes {
      invariant summary.is_read_from(saved.max_classes, classes[..at])

      spec before = summary.set.items
      summary.add_classes([class], class.count, class.sum) catch _ { return none }
      proof class_set.one_more_loses_nothing(summary.set.items, before, classes[..at], class)
      prove classes[..at + 1] == classes[..at] + [class]
    }

    summary
  }
}

// Whether the summary has just these classes. If someone else wrote them, two may have the same
// single amount, and those are joined at no loss.
spec fn Summary.is_read_from(self, max_classes: Int, classes: [SizeClass]) -> Bool {
  @max_classes == max_classes and loses_nothing(@set.items, classes)
}
