import random

test "a decimal is read exactly, however it's spelled" {
  (word, units) = each(
    ("1", 10_000_000),
    (".5", 5_000_000),
    ("5.", 50_000_000),
    ("+1.0", 10_000_000),
    ("-2.5e-05", -250),
    ("0.05E1", 5_000_000),
    ("1e+2", 1_000_000_000),
    ("-100.0000000000000000000000", -1_000_000_000),
    ("0000000000000000000000.0000001", 1),
    ("100000000000000000000000000000e-0000029", 10_000_000),
    ("-0.000000", 0),
    ("0e99999999999999999999999", 0),
    ("0.0e-99999999999999999999999", 0),
  )
  expect read(word, each(false, true)) == units
}

test "a word that's malformed, or only begins as a number, isn't a decimal" {
  word = each("", ".", "-", "e5", "1e", "1e+", "1e1.5", "1.2.3", "0,5", "--1", "1_0", "0x1", "nan")
  expect read(word, each(false, true)) fails :not_a_decimal
}

test "rounding takes the nearest unit, and the greater on a tie" {
  (word, units) = each(
    ("1.00000005", 10_000_001),
    ("1.000000049999999999999999999", 10_000_000),
    ("-0.00000005", 0),
    ("-0.000000050000000000000000001", -1),
    ("-0.00000015", -1),
    ("0.99999995", 10_000_000),
    ("9e-9", 0),
    ("-1e-99999999999999999999999", 0),
    ("100.00000004", 1_000_000_000),
    ("-100.00000005", -1_000_000_000),
  )
  expect read(word, may_round: true) == units
  expect read(word, may_round: false) fails :too_fine
}

test "a position that's out of range even when rounded is refused for that" {
  word = each(
    "100.0000001",
    "100.00000005",
    "-100.000000051",
    "-101",
    "1e12",
    "922337203685.47758075",
    "18446744073709551617e-7",
    "1e99999999999999999999999",
  )
  expect read(word, each(false, true)) fails :out_of_range
}

// Spells a count of trillionths, with its point anywhere and an exponent to make up for that.
fn spelled(trillionths: Int, edit rng: random.Rng) -> Text {
  digits = trillionths.abs().zero_pad(1 + rng.below(20))
  point = rng.below(digits.size + 1)
  sign = if trillionths < 0 { "-" } else { ["", "+"][rng.below(2)] }
  zeros = "0".repeat(rng.below(3))
  "{sign}{digits[..point]}.{digits[point..]}{zeros}e{digits.size - point - 12}"
}

test "positions of any size agree with arithmetic on trillionths" (seed: u64) {
  var rng = random.new(seed)
  for _ in 0..100 {
    limit = 2 * 10.pow(rng.below(10))
    excess = [0, 1, 49_999, 50_000, 50_001, rng.below(100_000)][rng.below(6)]
    trillionths = (rng.below(2 * limit) - limit) * 100_000 + excess
    (word, rounded) = (spelled(trillionths, edit rng), (trillionths + 50_000).floor_div(100_000))
    for may_round in [false, true] {
      if rounded.abs() > 1_000_000_000 {
        expect read(word, may_round) fails :out_of_range
      } else if may_round or excess == 0 {
        expect read(word, may_round) == rounded
      } else {
        expect read(word, may_round) fails :too_fine
      }
    }
  }
}
