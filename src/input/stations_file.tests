test "blank rows and other columns don't change the stations" {
  text = each(
    "station;working_docks\nSol;2\n   \n",
    "station;working_docks\nSol;2\n   ",
    ";\nstation;working_docks\nSol;2\n",
    "station;working_docks;nota;nota\nSol;2;a;b\n",
  )

  expect read_stations(text).stations == [Station { name: "Sol", docks: 2, periods: [] }]
}

test "accents count in the names of columns" {
  expect read_stations("statión,working_docks\nSol,2") fails Mistake {
    message: `the header has no column "station"`,
    ..,
  }

  expect read_stations("statión,station,working_docks\nLuna,Sol,2").stations[0].name == "Sol"
}
