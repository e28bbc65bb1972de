// The towns that the command's tests plan for, and how to run it on one.
import server/scenarios { CommandResult, run_command, write_file }

// The texts of a stations file and a chances file.
pub data Town { stations: Text, chances: Text }

pub fn Town.save(self) {
  write_file("s.csv", @stations)
  write_file("c.csv", @chances)
}

pub fn Town.run(self, options: Str = "--fleet 3 --brief") -> CommandResult {
  @save()
  run_command("{options} s.csv c.csv")
}

pub fn Town.run_tonight(self, counts: Str, options: Str) -> CommandResult {
  write_file("t.csv", counts)
  @run("{options} --tonight t.csv")
}

// What a night's run should print: the plan that `options` gives without --tonight, then `work`.
pub fn Town.plan_and_work(self, options: Str, work: Str) -> CommandResult {
  plan = @run(options)
  expect plan.exit_code == 0
  CommandResult { stdout: "{plan.stdout}\nTonight's work\n{work}\n" }
}

pub fn only_sol(chances: Str, docks: Int = 3) -> Town {
  Town { stations: "station,working_docks\nSol,{docks}\n", chances }
}

pub const worked_by_hand = Town {
  stations: "station;working_docks\nÓpera;1\nSol;2\n",
  chances: """
    station,time,rental,return,nothing
    Ópera,07:00,0.5,0.2,0.3
    Ópera,07:01,0.5,0.2,0.3
    Sol,07:01,0,1,0
    Sol,07:00,0.6,0,0.4
    """,
}

// This town and its count are the ones in example/.
pub const three_stations = Town {
  stations: "station,working_docks\nLavapiés,5\nÓpera,4\nNuevos Ministerios,3\n",
  chances: """
    station,time,rental,return,nothing
    Lavapiés,08:00,0.50,0.10,0.40
    Lavapiés,08:01,0.60,0.10,0.30
    Lavapiés,08:02,0.70,0.05,0.25
    Lavapiés,08:03,0.70,0.05,0.25
    Lavapiés,08:04,0.60,0.10,0.30
    Lavapiés,08:05,0.40,0.20,0.40
    Ópera,08:00,0.30,0.20,0.50
    Ópera,08:01,0.40,0.30,0.30
    Ópera,08:02,0.40,0.40,0.20
    Ópera,08:03,0.35,0.40,0.25
    Ópera,08:04,0.30,0.30,0.40
    Ópera,08:05,0.20,0.30,0.50
    Nuevos Ministerios,08:00,0.05,0.40,0.55
    Nuevos Ministerios,08:01,0.05,0.50,0.45
    Nuevos Ministerios,08:02,0.10,0.70,0.20
    Nuevos Ministerios,08:03,0.10,0.80,0.10
    Nuevos Ministerios,08:04,0.10,0.70,0.20
    Nuevos Ministerios,08:05,0.20,0.50,0.30
    """,
}

pub const three_stations_count = "station,bikes\nLavapiés,0\nÓpera,3\nNuevos Ministerios,2\n"

pub const two_stations = Town {
  stations: "station,working_docks\nSol,2\nAtocha,2\n",
  chances: """
    station,time,rental,return
    Sol,08:00,0.5,0
    Sol,08:01,0.5,0
    Atocha,08:00,0,0.8
    Atocha,08:01,0,0.5
    """,
}

pub const two_uneven_stations = Town {
  ..two_stations,
  stations: "station,working_docks\nSol,2\nAtocha,3\n",
}

pub const two_idle_stations = Town {
  stations: "station,working_docks\nSol,2\nColón,2\nRetiro,2\nPrado,2\n",
  chances: """
    station,time,rental,return
    Sol,08:00,0.5,0
    Colón,08:00,0.5,0
    Retiro,08:00,0,0
    Prado,08:00,0,0
    """,
}
