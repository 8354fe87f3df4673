// The best score of any morning that was played to sunrise.
import ./solo { round_down, shortest_that_counts }
import ./timing { sunrise }

// `is_new` is whether the latest morning set it.
pub data Best { score: Int? = none, is_new: Bool = false }

// Text that no morning could have left is no best at all.
pub fn parse_score(text: Str) -> Int? {
  claim if result is some(score) { 1000 <= score <= 240_000 and score % 100 == 0 }

  score = try text.parse_digits(10)
  if shortest_that_counts <= score <= sunrise and score == round_down(score) { score } else { none }
}

// Takes in a score that another visit has saved.
pub fn Best.merge(edit self, saved: Int?) {
  claim (@score else 0) == max((old @score) else 0, saved else 0)

  if (saved else 0) > (@score else 0) { self = Best { score: saved } }
}

pub fn Best.record(edit self, score: Int) {
  // A tie or a zero isn't a new best, and anything else leaves the best as it was.
  claim @is_new == (score > ((old @score) else 0))
  claim @score == (if @is_new { some(score) } else { old @score })

  @is_new = score > (@score else 0)
  if @is_new { @score = score }
}

test "only a higher score is a new best" {
  var best = Best {}
  best.record(0)
  expect best == Best {}
  best.record(30_000)
  expect best == Best { score: 30_000, is_new: true }
  for score in [20_000, 30_000] {
    best.record(score)
    expect best == Best { score: 30_000 }
  }
}

expect ["30000", "1000", "240000"].map(parse_score) == [30_000, 1000, 240_000]

expect ["", "0", "900", "-3000", "30050", "240100", "3e4", "NaN", "[]", "99999999999999999999"].all(
  text => parse_score(text) is none
)
