// The command: it reads the options and the files, makes the plan and prints it.
import cli
import io
import system
import ./input/chances_file { read_city }
import ./input/count_file { read_counts }
import ./input/mistake { Mistake }
import ./input/stations_file { read_stations }
import ./options { Options, read_options }
import ./plan { City, Plan }
import ./report
import ./work { Shortage, Work }

table Trouble   | exit_code: u8 {
  wrong_figures | 1
  out_of_reach  | 1
  unreadable    | 2
  output_lost   | 3
}

type Failure { trouble: Trouble, message: Text }

fn error_line(message: Str) -> LogLine { "bikes-at-dawn: {system.unquoted_line(message)}" }

fn read_file(file: cli.File) -> Text {
  io.read_text(file.path()) catch e {
    fail Failure { trouble: :unreadable, message: "{e.unquoted()}" }
  }
}

// A file's text, with its name for the messages about it.
data Source { name: Text, text: Text }

fn Source.of(file: cli.File) -> Source { Source { name: file.text(), text: read_file(file) } }

fn wrong_figures(source: Source, mistake: Mistake) -> Failure {
  Failure { trouble: :wrong_figures, message: "{source.name}: {mistake.describe()}" }
}

fn out_of_reach(shortage: Shortage, fleet: Size) -> Failure {
  message = match shortage {
    :bikes(needed) => "the bikes for --at-least add up to {needed}, but the fleet is only {fleet}"
    :moves(needed, allowed) =>
      "the moves for --at-least add up to {needed}, but --moves is only {allowed}"
  }

  Failure { trouble: :out_of_reach, message }
}

// `counts` is none without --tonight.
data Figures { city: City, counts: List<Int>? }

fn read_figures(options: Options) -> Figures {
  // The city is the one in the two files that were named.
  claim before read_stations(text) { read_file(options.stations) returned text }
  claim before read_city(text, listed) {
    read_file(options.chances) returned text
      and last read_stations returned stations
      and identical(stations, listed)
  }

  claim if succeeds { last read_city returned city and result.city == city }

  // So is the count, which is checked against those stations and the fleet that was given.
  claim before read_counts(text, listed, fleet) {
    options.tonight is some(file)
      and read_file(file) returned text
      and last read_stations returned stations
      and identical(stations, listed)
      and fleet == options.fleet
  }

  claim if succeeds { (result.counts is none) == (options.tonight is none) }
  claim if succeeds and result.counts is some(counts) {
    read_counts returned counts and result.city.can_hold(counts) and counts.sum() <= options.fleet
  }

  // A file that can't be read is reported before any mistake in the figures.
  stations_csv = Source.of(options.stations)
  chances_csv = Source.of(options.chances)
  tonight = options.tonight.map(file => Source.of(file))

  listed = read_stations(stations_csv.text) catch e { fail wrong_figures(stations_csv, e) }
  city = read_city(chances_csv.text, listed) catch e { fail wrong_figures(chances_csv, e) }
  counts = tonight.map(file => {
    read_counts(file.text, listed, options.fleet) catch e { fail wrong_figures(file, e) }
  })

  Figures { city, counts }
}

fn run(options: Options) {
  // What's printed is the plan for the city that was read, and for the fleet that was given.
  claim before print_plan(plan, _, is_brief) {
    any read_figures(from) returned given { from == options and plan.city == given.city }
      and plan.fleet == options.fleet
      and is_brief == options.brief
  }

  // With --tonight, so is the work for that plan, from the count and the terms that were given.
  claim before print_plan(plan, work, _) {
    if work is some(chosen) {
      chosen.plan == plan and any read_figures(_) returned given {
        given.counts is some(counts) and chosen.night == options.night(counts)
      }
    } else {
      options.tonight is none
    }
  }

  claim print_plan.calls.size <= 1
  claim if succeeds { print_plan returned _ }
  claim never uses Stdout except [print_plan]

  Figures { city, counts } = read_figures(options)
  plan = Plan(city, options.fleet)
  work = counts.map(now => Work(plan, options.night(now))) catch e {
    fail out_of_reach(e, options.fleet)
  }

  print_plan(plan, work, options.brief)
  if work is some(chosen) { warn_of_small_stations(chosen) }
}

// The crew's list has no place to say that a station was left with fewer bikes than were asked for.
fn warn_of_small_stations(work: Work) {
  for small in work.plan.city.stations {
    if not work.night.is_too_small(small) { continue }
    docks = small.docks.with_noun("working dock", "working docks")
    outcome = if small.docks == 0 { "it gets no bikes" } else { "it's left full" }
    warning = "\"{small.name}\" has {docks}, too few for --at-least, so {outcome}"
    io.print_error("{error_line(warning)}")
  }
}

fn print_plan(plan: Plan, work: Work?, is_brief: Bool) {
  spec ending = if work is some(chosen) { "\n".bytes + report.tonight(chosen).bytes } else { [] }
  claim if succeeds and is_brief { io.printed() == report.division(plan).bytes + ending }
  claim if succeeds and not is_brief {
    io.printed() == report.curves(plan).bytes + report.division(plan).bytes + ending
  }

  curves = if is_brief { "" } else { report.curves(plan) }
  tonight = if work is some(chosen) { "\n" + report.tonight(chosen) } else { "" }
  io.with_stdout(print => print(curves + report.division(plan) + tonight)) catch e {
    fail Failure { trouble: :output_lost, message: "the output is incomplete: {e.text()}" }
  }
}

fn main() -> u8 {
  // It plans once, with the options that were typed, and prints nothing else but the help.
  claim before run(planned) {
    any cli.read<Options>(_, _, _, _, _) returned typed { planned == typed }
  }

  claim run.calls.size <= 1
  claim never uses Stdout except [run, cli.read, cli.report]

  // Once the options are read, it exits with 0 just if the whole plan was printed.
  claim if cli.read<Options> returned _ { (result == 0) == run returned _ }

  options = read_options() catch e { return cli.report(e) }
  run(options) catch e { return io.report(e.trouble.exit_code, error_line(e.message)) }

  0
}
