// bikes-at-dawn --fleet BIKES [--brief] STATIONS CHANCES
import cli
import io
import system
import ./figures
import ./plan { City, Plan }
import ./report
import ./sheet { Mistake }

// Prints the riders who can be expected to find no bike or no free dock, for every starting stock
// at each station, and the best division of the fleet.
data Options {
  stations: cli.File,  // a CSV file with the columns station and working_docks
  chances: cli.File,   // a CSV file with the columns station, time, rental and return
  fleet: Size,         // the bikes that are available
  brief: Bool,         // print the division without the curves
}

Options is cli.Cli {
  stations as "STATIONS", chances as "CHANCES", fleet as "--fleet BIKES"
}

table Trouble   | exit_code: u8 {
  wrong_figures | 1
  unreadable    | 2
  output_lost   | 3
}

type Failure { trouble: Trouble, message: Text }

fn read_file(file: cli.File) -> Text {
  io.read_text(file.path()) catch e {
    fail Failure { trouble: :unreadable, message: "{e.unquoted()}" }
  }
}

fn wrong_figures(file: cli.File, mistake: Mistake) -> Failure {
  Failure { trouble: :wrong_figures, message: "{file.text()}: {mistake.describe()}" }
}

fn read_city(options: Options) -> City {
  // The city is the one in the two files that were named.
  claim before figures.read_stations(text) { read_file(options.stations) returned text }
  claim before figures.read_chances(text, listed) {
    read_file(options.chances) returned text
      and last figures.read_stations returned stations
      and identical(stations, listed)
  }

  claim if succeeds { last figures.read_chances returned city and result == city }

  station_text = read_file(options.stations)
  chance_text = read_file(options.chances)
  listed = figures.read_stations(station_text) catch e { fail wrong_figures(options.stations, e) }
  figures.read_chances(chance_text, listed) catch e { fail wrong_figures(options.chances, e) }
}

fn run(options: Options) {
  // What's printed is the plan for the city that was read, and for the fleet that was given.
  claim before print_plan(plan, is_brief) {
    any read_city(from) returned city { from == options and plan.city == city }
      and plan.fleet == options.fleet
      and is_brief == options.brief
  }

  claim print_plan.calls.size <= 1
  claim if succeeds { print_plan returned _ }
  claim never uses Stdout except [print_plan]

  print_plan(Plan(read_city(options), options.fleet), options.brief)
}

fn print_plan(plan: Plan, is_brief: Bool) {
  claim if succeeds and is_brief { io.printed() == report.division(plan).bytes }
  claim if succeeds and not is_brief {
    io.printed() == report.curves(plan).bytes + report.division(plan).bytes
  }

  curves = if is_brief { "" } else { report.curves(plan) }
  io.with_stdout(print => print(curves + report.division(plan))) catch e {
    fail Failure { trouble: :output_lost, message: "the output is incomplete: {e.text()}" }
  }
}

fn main() -> u8 {
  // It plans once, with the options that were typed, and prints nothing else but the help.
  claim before run(planned) {
    any cli.read<Options>(_, _, _, _, _) returned typed { planned == typed }
  }

  claim run.calls.size <= 1
  claim never uses Stdout except [run, cli.read, cli.report]

  // Once the options are read, it exits with 0 just if the whole plan was printed.
  claim if cli.read<Options> returned _ { (result == 0) == run returned _ }

  options = cli.read<Options>("bikes-at-dawn") catch e { return cli.report(e) }
  run(options) catch e {
    return io.report(e.trouble.exit_code, "bikes-at-dawn: {system.unquoted_line(e.message)}")
  }

  0
}
