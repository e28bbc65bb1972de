// Turns the cells of a sheet's row into figures.
part of sheet

// If the cell isn't from 0 to `most`, the message ends with `reason`.
pub fn Sheet.whole_number(self, column: Str, most: Docks, reason: Str = "") -> Docks {
  claim if @cell(column) is some(cell) and parsed_int(cell) is some(count) and 0 <= count <= most {
    succeeds and result == count
  } else {
    fails
  }

  if @text(column).to_int() is some(number) and 0 <= number <= most { return number }
  fail @misfit(column, "a whole number from 0 to {most}{reason}")
}

pub fn Sheet.docks(self, column: Str) -> Docks {
  claim if @cell(column) is some(cell) and parsed_int(cell) is some(count) and 0 <= count <= 1000 {
    succeeds and result == count
  } else {
    fails
  }

  @whole_number(column, max_docks)
}

pub fn Sheet.chance(self, column: Str) -> Chance {
  parse_written_chance(@text(column)) else fail @misfit(column, "a chance from 0 to 1")
}

// Spreadsheets drop an hour's leading zero, so it's optional.
pub fn Sheet.time(self, column: Str) -> TimeOfDay {
  text = @text(column)
  TimeOfDay.parse(text)
    else TimeOfDay.parse("0{text}")
    else fail @misfit(column, "a time of day, such as 07:05 or 07:05:30")
}

fn Sheet.misfit(self, column: Str, wanted: Str) -> Mistake {
  @mistake("{column} is \"{@text(column)}\", but must be {wanted}")
}
