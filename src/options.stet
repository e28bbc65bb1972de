// The command line, and all of its rules:
//   bikes-at-dawn --fleet BIKES [--brief] [--tonight FILE [--moves N] [--worth W] [--at-least N]]
//     STATIONS CHANCES
import big { Integer }
import cli
import ./chances { Chance, parse_written_chance }
import ./station { max_docks }
import ./work { Night }

// Prints the riders who can be expected to find no bike or no free dock, for every starting stock
// at each station, and the best division of the fleet. With --tonight, it also prints the bikes to
// collect and drop.
pub data Options {
  stations: cli.File,      // a CSV file with the columns station and working_docks
  chances: cli.File,       // a CSV file with the columns station, time, rental and return
  fleet: Size,             // the bikes that are available
  brief: Bool,             // print the division without the curves
  tonight: cli.File?,      // a CSV file with the columns station and bikes, as they stand now
  moves: WholeNumber?,     // the most moves that the crew can make tonight (no limit if not given)
  worth: Worth?,           // the riders that a move has to save, from 0 to 1 (0 if not given)
  at_least: WholeNumber?,  // the bikes to leave at every station, if they fit (0 if not given)
}

pub Options is cli.Cli {
  stations as "STATIONS",
  chances as "CHANCES",
  fleet as "--fleet BIKES",
  tonight as "--tonight FILE",
  moves as "--moves N",
  worth as "--worth W",
  at_least as "--at-least N"
}

type WholeNumber = Integer where not it.negative, "must be at least 0"

data Worth { riders: Chance }

Worth is Shown {
  fn text(self) -> Text { @riders.text() }
}

Worth is FromText {
  misfit = "must be a number from 0 to 1"

  fn read(text: Str) -> Worth? { Worth { riders: try parse_written_chance(text) } }
}

// Fails with what to pass to `cli.report`.
pub fn read_options() -> Options {
  // The terms of a night's work are never taken and then ignored.
  claim if succeeds and result.tonight is none {
    result.moves is none and result.worth is none and result.at_least is none
  }

  options = cli.read<Options>("bikes-at-dawn")
  if options.misuse(times_given("--tonight")) is some(message) {
    fail cli.invalid("bikes-at-dawn", message)
  }

  options
}

// Returns what's wrong with giving these options together, if anything is.
fn Options.misuse(self, tonight_count: Int) -> LogLine? {
  if @tonight is none {
    if @moves is not none or @worth is not none { return "--moves and --worth need --tonight" }
    if @at_least is not none { return "--at-least needs --tonight" }
  }

  if tonight_count > 1 { "--tonight can only be given once" } else { none }
}

// `cli.read` keeps only the last value of a repeated option, and if it were a List, the help would
// say that it can be repeated. In a command line that it accepts, no value can look like an option.
fn times_given(option: Str) -> Int {
  args = Env.args()
  operands_from = args.find_where(arg => arg == "--") else args.size
  args[..operands_from].count(arg => arg == option or arg.starts_with("{option}="))
}

pub fn Options.night(self, take counts: List<Int>) -> Night {
  claim result.counts == old counts
  claim result.worth == if @worth is some(given) { given.riders } else { 0 }
  claim if @moves is some(given) and given.value() <= Size.largest() {
    result.most_moves is some(most) and most == given.value()
  } else {
    result.most_moves is none
  }

  claim result.at_least
    == if @at_least is some(given) { min(given.value(), max_docks + 1) } else { 0 }

  Night {
    counts,
    most_moves: if @moves is some(given) { move_limit(given) } else { none },
    worth: @worth?.riders else 0,
    at_least: if @at_least is some(given) { bikes_to_leave(given) } else { 0 },
  }
}

// No bike is moved twice, so a limit that's larger than any fleet, which is a Size, is the same as
// none.
fn move_limit(given: WholeNumber) -> Size? { Size.of(try given.to_int()) }

// All numbers that are too large for any station mean the same.
fn bikes_to_leave(given: WholeNumber) -> Size {
  if given.to_int() is some(bikes) and bikes <= max_docks { bikes } else { max_docks + 1 }
}
