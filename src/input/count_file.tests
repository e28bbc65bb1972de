import ./stations_file { read_stations }

fn counts_in(text: Str, fleet: Size = 12) -> List<Int> {
  read_counts(text, read_stations("station,working_docks\nSol,5\nÓpera,0\nOpera,7"), fleet)
}

fn count_refusal(rows: Str, fleet: Size = 12) -> Text? {
  _ = counts_in("station,bikes\n{rows}", fleet) catch mistake { return mistake.describe() }
  none
}

test "counts are read as the other files are, and put in the order of the stations" {
  text = each(
    "station,bikes\nSol,5\nÓpera,0\nOpera,2",
    "\u{feff}Bikes;nota;Station\r\n2;;opera\r\n 0 ;vacía; ÓPERA \r\n\r\n5;\"a;b\";Sol\r\n",
  )

  expect counts_in(text) == [5, 0, 2]
}

test "a count is a whole number from 0 to its own station's docks" {
  bikes = each("6", "-1", "2.5", "2.0", "two", "99999999999999999999")
  wanted = "a whole number from 0 to 5, the station's working docks"
  expect count_refusal("Opera,7\nSol,{bikes}\nÓpera,0")
    == "line 3: bikes is \"{bikes}\", but must be {wanted}"
  expect count_refusal("Sol,\nÓpera,0\nOpera,0") == "line 2: bikes is blank"
}

test "each station needs exactly one count" {
  expect count_refusal("Sol,1\nLuna,0") == `line 3: "Luna" isn't in the list of stations`
  expect count_refusal("Sol,1\nÓpera,0\nSOL,1") == `line 4: "SOL" already has a row`
  expect count_refusal("Sol,1\nOpera,1", fleet: 1) == `"Ópera" has no row`
  expect count_refusal("") == `"Sol" has no row`
}

test "the counts may add up to the fleet, and no more" {
  expect count_refusal("Sol,5\nÓpera,0\nOpera,7", fleet: 12) is none
  expect count_refusal("Sol,5\nÓpera,0\nOpera,7", fleet: 11)
    == "the counts add up to 12, but the fleet is only 11"
}

test "ditto marks don't swallow a count" {
  expect counts_in("station,bikes,note\nSol,1,\"\nSol,2,\"\nÓpera,0,\nOpera,0,") fails Mistake {
    line: some(2),
    ..,
  }
}
