// Reads the decimals of an OBJ file's positions exactly, as whole numbers of ten-millionths.
import decimal
import ./geometry { Coordinate, Length }

const places = 7
pub const units_per_sheet: Length = 10_000_000

pub type Refusal = not_a_decimal | out_of_range | too_fine

pub spec fn is_decimal(word: [u8]) -> Bool {
  opaque

  word.utf8() is some(text) and decimal.split(text) is not none
}

// The word is a decimal whose value is just that many ten-millionths.
pub spec fn is_exactly(units: Int, word: [u8]) -> Bool {
  opaque

  word.utf8() is some(text) and decimal.split(text) is some(written) and {
    (digits, scale) = written.significant()
    size = if written.is_negative { -units } else { units }
    scale >= -7 and size == value_of_digits(digits.bytes, 10) * 10.power(scale + 7)
  }
}

// With `may_round`, this takes the nearest unit, or the greater on a tie.
pub fn read(word: [u8], may_round: Bool) -> Coordinate {
  claim if succeeds { is_decimal(word) }
  claim if succeeds and not may_round { is_exactly(result, word) }

  text = word.utf8() else fail Refusal.not_a_decimal
  written = decimal.split(text) else fail Refusal.not_a_decimal
  (digits, scale) = written.significant()
  to_units(written.is_negative, digits.bytes, scale + places, may_round)
}

// The number is `digits` times 10 to the `power`, in units. Its last digit isn't a zero, so it's
// whole just if the power isn't negative.
fn to_units(is_negative: Bool, digits: [u8], power: Int, may_round: Bool) -> Coordinate {
  size = nearest(digits, power, ties_go_up: not is_negative) else fail Refusal.out_of_range
  units = Coordinate.of(if is_negative { -size } else { size }) else fail Refusal.out_of_range
  if power < 0 and not may_round { fail Refusal.too_fine }
  units
}

// The whole number nearest to `digits` times 10 to the `power`, or none if it overflows.
fn nearest(digits: [u8], power: Int, ties_go_up: Bool) -> Int? {
  if power >= 0 {
    return (try value_of(digits)).checked_mul(try 10.checked_pow(power))
  }

  point = digits.size + power
  if point < 0 { return 0 }  // It's less than a tenth.
  (whole, fraction) = (try value_of(digits[..point]), digits[point..])
  goes_up = if fraction == "5" { ties_go_up } else { fraction[0] >= '5' }
  whole.checked_add(Int(goes_up))
}

fn value_of(digits: [u8]) -> Int? {
  if digits.is_empty() { 0 } else { digits.parse_digits(10) }
}
