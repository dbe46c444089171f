// A part of the total or of the members, given as two whole numbers so that it can be used exactly.

// Any two numbers make one. It's the call that takes it that may refuse it.
pub data Fraction { numerator: Int, denominator: Int }

// `Fraction(1, 100)` is 1 in 100.
pub fn Fraction.new(numerator: Int, denominator: Int) -> Fraction {
  Fraction { numerator, denominator }
}

pub Fraction is Shown {
  fn text(self) -> Text { "{@numerator} in {@denominator}" }
}

// This is apart from an add's `Refusal`, so that a `match` on either needs only its own cases.
pub type FractionRefusal =
  | denominator_under_1(Fraction)
  | outside_0_to_1(Fraction)
  | cut_at_0_or_1(Fraction)
  | cut_not_rising(Fraction)

pub FractionRefusal is Shown {
  fn text(self) -> Text {
    match self {
      :denominator_under_1(fraction) => "the fraction {fraction} has a second number under 1"
      :outside_0_to_1(fraction) => "the fraction {fraction} is outside 0 to 1"
      :cut_at_0_or_1(cut) => "the cut {cut} isn't above 0 and below 1"
      :cut_not_rising(cut) => "the cut {cut} isn't above the one before it"
    }
  }
}

internal fn Fraction.check(self) fails FractionRefusal {
  claim succeeds == @is_valid()

  if @denominator < 1 { fail :denominator_under_1(self) }
  if not (0 <= @numerator <= @denominator) { fail :outside_0_to_1(self) }
}

internal fn check_cuts(cuts: [Fraction]) fails FractionRefusal {
  claim succeeds == are_cuts(cuts)

  for at, cut in cuts {
    cut.check()
    if cut.numerator == 0 or cut.numerator == cut.denominator { fail :cut_at_0_or_1(cut) }
    if at > 0 and not cuts[at - 1].is_under(cut) { fail :cut_not_rising(cut) }
  }
}

fn Fraction.is_under(self, other: Fraction) -> Bool {
  i128(@numerator) * other.denominator < i128(other.numerator) * @denominator
}

// Returns this fraction of the whole, rounded up.
internal fn Fraction.part_of(self, whole: Int) -> Int {
  proved require @is_valid() and whole >= 0
  claim 0 <= result <= whole and @rounds_up_to(result, whole)

  whole.mul_div(@numerator, @denominator, :ceiling) else panic("it's from 0 to 1")
}

// The claims are written in terms of these definitions, which are never compiled.

pub spec fn Fraction.is_valid(self) -> Bool {
  0 <= @numerator <= @denominator and @denominator >= 1
}

// Whether the fractions rise strictly, above 0 and below 1.
pub spec fn are_cuts(cuts: [Fraction]) -> Bool {
  every at, cut in cuts {
    0 < cut.numerator < cut.denominator
      and (at == 0
        or cuts[at - 1].numerator * cut.denominator < cut.numerator * cuts[at - 1].denominator)
  }
}

// Whether `part` is the least whole number that's at least this fraction of `whole`.
pub spec fn Fraction.rounds_up_to(self, part: Int, whole: Int) -> Bool {
  (part - 1) * @denominator < whole * @numerator <= part * @denominator
}
