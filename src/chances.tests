import big { Integer }

test "digits past the 18th place are dropped, however the chance is written" {
  expect parse_chance("0.0016199668920699089") == 0.001619966892069908
  expect parse_chance(each("3.3333333333333335e-05", "33333333333333335E-21"))
    == 0.000033333333333333
  expect parse_chance("0.{"9".repeat(each(18, 19, 10_000))}") == 0.999999999999999999
  expect parse_chance(each("1e-18", "1.9e-18")) == 0.000000000000000001
  expect parse_chance(each("0.0000000000000000009", "5e-324")) == 0
}

test "an exponent may be of any size" {
  huge = each("1000", "9223372036854775808", "9".repeat(100))
  expect parse_chance("1e-{huge}") == 0 and parse_chance("0e{huge}") == 0
  expect parse_chance("1e{huge}") is none and parse_chance("-1e-{huge}") is none
  expect parse_chance("0.{"0".repeat(2000)}25e2000") == 0.25
}

test "a chance is refused however slightly it's outside 0 to 1" {
  zeros = "0".repeat(each(0, 17, 18, 19, 10_000))
  expect parse_chance("1.{zeros}1") is none and parse_chance("-0.{zeros}1") is none
  expect parse_chance("1.{zeros}") == 1 and parse_chance("-0.{zeros}") == 0
}

type Digit = Int where 0 <= it <= 9
type Run = Int where 0 <= it <= 22

// A number's digits are `zeros`, `first`, `gap` more zeros and `rest`. It has `size` digits before
// its point, counting from `first`, wherever the point is written.
data Spelled {
  is_negative: Bool,
  zeros: Run,
  first: Digit,
  gap: Run,
  rest: List<Digit>,
  point: u8,
  size: Magnitude,
}

type Magnitude = Int where -20 <= it <= 2

test "a chance is the written number, rounded down to 18 places" (number: Spelled) {
  tail = "0".repeat(number.gap) + number.rest.map(digit => "{digit}").join("")
  digits = "{"0".repeat(number.zeros)}{number.first}{tail}"
  point = Int(number.point) % (digits.size + 1)
  exponent = number.zeros + number.size - point
  sign = if number.is_negative { "-" } else { "" }
  text = "{sign}{digits.first_bytes(point)}.{digits.last_bytes(digits.size - point)}e{exponent}"

  // The number is exactly `above` divided by `below`.
  ten = Integer.from_int(10)
  whole = Integer.parse_decimal("{sign}{digits}") else panic("they're digits")
  above = whole.mul(ten.pow(max(exponent, 0)))
  below = ten.pow(digits.size - point + max(-exponent, 0))
  if above.sign() < 0 or above.compare(below) > 0 {
    expect parse_chance(text) is none
  } else {
    expect parse_chance(text)?.units
      == above.mul_int(certain).div_rem_floor(below)?.quotient.to_int()
  }
}

test "the two ways of reading agree on every short text" {
  var texts: List<Text> = [""]
  for _ in 0..5 {
    texts = texts.flat_map(text => "019.+-eE ".char_list().map(char => "{text}{char}"))
    for text in texts {
      if Fraction.read(text) is some(exact) {
        expect parse_long_chance(text) == Chance.of(exact)
      } else {
        // It isn't a number, or it's too large, or all its digits are dropped.
        expect parse_chance(text) is none
          or (parse_chance(text) == 0 and text.to_float() is some(tiny) and 0 < tiny < 1e-18)
      }
    }
  }
}
