// Thresholds, as exact fractions, so that rounding never decides a vote or a protest.
must not panic

pub type Term = Int where 1 <= it <= 1_000_000

// A part of a whole, written as in "3/4".
pub data Share { numerator: Term, denominator: Term } where numerator <= denominator

pub Share is Shown {
  fn text(self) -> Text { "{@numerator}/{@denominator}" }
}

pub Share is FromText {
  misfit = "must be a fraction that's above 0 and at most 1, such as \"3/4\""

  fn read(text: Str) -> Share? {
    (top, bottom) = text.cut('/')
    numerator = try Term.of(try top.parse_digits(10))
    denominator = try Term.of(try (try bottom).parse_digits(10))
    if numerator <= denominator { Share { numerator, denominator } } else { none }
  }
}

pub fn Share.is_above(self, other: Share) -> Bool {
  @numerator * other.denominator > other.numerator * @denominator
}

// The share of the answers to a roll call that have to be ayes.
pub type Threshold = more_than(Share) | at_least(Share)

pub spec fn Threshold.is_reached(self, ayes: Int, answers: Int) -> Bool {
  match self {
    :more_than(share) => ayes * share.denominator > answers * share.numerator
    :at_least(share) => ayes * share.denominator >= answers * share.numerator
  }
}

pub fn Threshold.ayes_needed(self, answers: Size) -> i128 {
  claim every ayes: Int { (ayes >= result) == @is_reached(ayes, answers) }

  match self {
    :more_than(share) => i128(answers) * share.numerator / share.denominator + 1
    :at_least(share) =>
      (i128(answers) * share.numerator + share.denominator - 1) / share.denominator
  }
}
