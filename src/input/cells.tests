fn chance_in(cell: Str) -> Chance { first_row("a;b\nx;{cell}\n").chance("b") }
fn docks_in(cell: Str) -> Docks { first_row("a;b\nx;{cell}\n").docks("b") }
fn time_in(cell: Str) -> TimeOfDay { first_row("a;b\nx;{cell}\n").time("b") }

test "docks are a whole number from 0 to 1000" {
  expect docks_in("0") == 0 and docks_in("24") == 24 and docks_in("1000") == 1000
  expect docks_in(each("-1", "2.5", "1.000", "1001", "many", "9223372036854775807")) fails Mistake {
    ..,
  }
}

test "a chance is from 0 to 1" {
  expect chance_in("0") == 0 and chance_in("1") == 1
  expect chance_in(each("-0.1", "1.01", "25", "25%", "nan", "-1e-19", "0,1,2")) fails Mistake { .. }
}

test "a chance's nineteenth decimal place is dropped, and not rounded" {
  expect chance_in("0{each(".", ",")}1234567890123456789") == 0.123456789012345678
  expect chance_in("0.1234567890123456780") == 0.123456789012345678
}

test "a time may leave out its seconds and its leading zero" {
  expect TimeOfDay.of(7, 5, 0) == time_in(each("07:05", "7:05", "7:05:00"))
  expect time_in(each("7", "7:5", "24:00", "07:60")) fails Mistake { .. }
}
