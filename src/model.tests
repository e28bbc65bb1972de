// A slow model of a morning, written from the spec's words, and small stations to try it on.
import ./plan { City }
import ./station { Period, Station }

pub type Event = rental | bike_return | nothing

// A period is a die whose three faces are equally likely.
pub type Die = [Event; 3]
pub type FewDocks = Int where 0 <= it <= 4

// The dice may have any number of faces, so long as all have the same.
pub fn station_of<faces>(docks: FewDocks, dice: [[Event; faces]]) -> Station {
  periods = dice.map(die => Period {
    rentals: die.count(face => face is :rental),
    returns: die.count(face => face is :bike_return),
    quiet: die.count(face => face is :nothing),
  })

  Station { name: "Sol", docks, periods }
}

// Lists each way that the dice can fall.
pub fn all_mornings(dice: [Die]) -> List<List<Event>> {
  var mornings: List<List<Event>> = [[]]
  for die in dice {
    mornings = mornings.flat_map(so_far => die.map(face => so_far + [face]))
  }

  mornings
}

// Plays every morning from its start, and counts the riders who find no bike and no dock.
pub fn play_all(docks: Int, start: Int, dice: [Die]) -> (Int, Int) {
  var no_bike = 0, no_dock = 0
  for morning in all_mornings(dice) {
    var bikes = start
    for event in morning {
      match event {
        :rental => if bikes == 0 { no_bike += 1 } else { bikes -= 1 }
        :bike_return => if bikes == docks { no_dock += 1 } else { bikes += 1 }
        :nothing => {}
      }
    }
  }

  (no_bike, no_dock)
}

pub data SmallStation { docks: FewDocks, dice: [Die; 4] }

pub fn SmallStation.played_curve(self) -> List<Int> {
  List.filled_by(@docks + 1, start => {
    (no_bike, no_dock) = play_all(@docks, start, @dice)
    no_bike + no_dock
  })
}

// Two stations of one dock, where a bike is wasted only if both periods are quiet. So at the first
// it saves 1 - 0.5 * 0.5 riders, which is 0.75. At the second it saves
// 1 - (0.5 - 10^-18) * (0.5 + 10^-18), which is 0.75 + 10^-36.
pub fn nearly_tied_city() -> City {
  half = 500_000_000_000_000_000
  even = Period { rentals: half, returns: 0, quiet: half }
  busier = Period { rentals: half + 1, returns: 0, quiet: half - 1 }
  calmer = Period { rentals: half - 1, returns: 0, quiet: half + 1 }
  sol = Station { name: "Sol", docks: 1, periods: [even, even] }
  luna = Station { name: "Luna", docks: 1, periods: [busier, calmer] }
  City { stations: [sol, luna] }
}
