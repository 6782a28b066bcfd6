// How far an answer missed by.
import ./quantities { LogSize }

// Orders of magnitude, to the nearest millionth. That's far coarser than the rounding errors of a
// conversion, so an exact answer scores zero in any units, and totals add up exactly.
pub type Score = Int where it >= 0

pub const per_order = 1_000_000

// The absolute log of the answer over the truth, which is the distance between their logs.
pub fn score(answer: LogSize, truth: LogSize) -> Score {
  claim (F64(result) - (answer - truth).abs() * 1e6).abs() <= 0.501
  claim if answer == truth { result == 0 }

  miss = if answer > truth { answer - truth } else { truth - answer }
  (miss * F64(per_order)).round().to_int() else panic("logs are bounded")
}

// Guessing high costs the same as guessing low by the same factor.
pub proof fn has_no_favored_side(low: LogSize, high: LogSize) {
  claim score(high, low) == score(low, high)
}

// A score as it's shown, to the nearest thousandth.
pub fn thousandths(score: Score) -> Int {
  claim -500 < result * 1000 - score <= 500

  score / 1000 + if score % 1000 >= 500 { 1 } else { 0 }
}

pub fn format(score: Score) -> Text {
  shown = thousandths(score)
  "{shown / 1000}.{(shown % 1000).zero_pad(3)}"
}
