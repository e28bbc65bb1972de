// The planner's decimal chances, and how they become a period's whole numbers.
import decimal
import ./station { Period }

pub type Fraction = Decimal(18)
pub type Chance = Fraction where 0 <= it <= 1, "must be a chance from 0 to 1"

// The units in a chance of 1.
pub const certain = 1_000_000_000_000_000_000

claim Fraction.units(certain) == 1

// Parses a number such as 0.25 or 3.3e-05, and drops its digits past the 18th place. Returns none
// if it's outside 0 to 1 as it's written, even by less than what's dropped.
pub fn parse_chance(text: Str) -> Chance? {
  // Where there's nothing to drop, a number is read exactly.
  claim if Fraction.read(text) is some(exact) { result == Chance.of(exact) }

  // Most chances are short, and this is the quicker way to read them.
  if Fraction.read(text) is some(exact) { Chance.of(exact) } else { parse_long_chance(text) }
}

// Parses a chance as the planner writes it, with either a point or a comma before the decimals.
pub fn parse_written_chance(text: Str) -> Chance? { parse_chance(text.replace(",", ".")) }

fn parse_long_chance(text: Str) -> Chance? {
  written = try decimal.split(text)
  (digits, last_power) = written.significant()
  if digits.is_empty() { return 0 }
  if written.is_negative { return none }
  if digits == "1" and last_power == 0 { return 1 }

  // This is negative if zeros come between the point and the first of the digits.
  before_point = digits.size + last_power
  if before_point > 0 { return none }

  kept = before_point + Fraction.places
  if kept <= 0 { return 0 }
  units = digits.first_bytes(kept).pad_end(kept, '0').to_int() else panic("18 digits fit in an Int")
  Fraction.units(units)
}

// What's left over is the chance of nothing.
pub data Chances { of_rental: Chance, of_return: Chance } where of_rental + of_return <= 1

pub spec fn Chances.are_exactly(self, period: Period) -> Bool {
  period.rentals * certain == @of_rental.units * period.outcomes()
    and period.returns * certain == @of_return.units * period.outcomes()
}

// Takes each station's chances for one period, and splits that period into as few outcomes as will
// express them all. The fewer the outcomes, the shorter the numbers in the curves.
pub fn to_periods(by_station: [Chances]) -> List<Period> {
  claim result.size == by_station.size
  claim every period in result { period.outcomes() == result[0].outcomes() }

  // No chance is rounded.
  claim every i, period in result { by_station[i].are_exactly(period) }

  unit = largest_unit(by_station)
  by_station.map(chances => {
    rentals = chances.of_rental.units / unit
    returns = chances.of_return.units / unit
    Period { rentals, returns, quiet: certain / unit - rentals - returns }
  })
}

// Returns the greatest common divisor of all these chances and of certainty.
fn largest_unit(by_station: [Chances]) -> Int {
  claim result > 0 and certain % result == 0
  claim every chances in by_station { chances.are_multiples_of(result) }

  var unit = certain
  for chances in by_station {
    unit = unit.gcd(chances.of_rental.units).gcd(chances.of_return.units)
  }

  unit
}

fn Chances.are_multiples_of(self, unit: Int) -> Bool {
  @of_rental.units % unit == 0 and @of_return.units % unit == 0
}

test "a period has only as many outcomes as its chances need" {
  halves = Chances { of_rental: 0.5, of_return: 0.5 }
  quarter = Chances { of_rental: 0, of_return: 0.25 }
  expect to_periods([halves]) == [Period { rentals: 1, returns: 1, quiet: 0 }]
  expect to_periods([halves, quarter])
    == [Period { rentals: 2, returns: 2, quiet: 0 }, Period { rentals: 0, returns: 1, quiet: 3 }]
}

test "the smallest chance is kept" {
  expect to_periods([Chances { of_rental: 0.000000000000000001, of_return: 0 }])
    == [Period { rentals: 1, returns: 0, quiet: 999_999_999_999_999_999 }]
}
