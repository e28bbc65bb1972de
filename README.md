# Bikes at Dawn

Bikes at Dawn helps a planner decide how many bikes to leave at each station overnight. You give it each station's working docks, and the chances of a rental or a return in each short period of the morning. It works out how many riders can be expected to find no bike or no free dock, and shares out the fleet so as to disappoint the fewest. If you also tell it where the bikes are now, it lists what the crew should collect and drop.

## Running it

Build it once, from the top of the project:

    stet release -o out/bikes-at-dawn

This command shares out six bikes among the three stations in example/:

    out/bikes-at-dawn --fleet 6 example/stations.csv example/chances.csv

It prints:

    Lavapiés (5 working docks)
    Bikes  No bike  No dock   Total
        0   3.1880   0.0000  3.1880
        1   2.2183   0.0000  2.2183
        2   1.3376   0.0002  1.3377
        3   0.6417   0.0019  0.6436
        4   0.2122   0.0203  0.2325  <- recommended
        5   0.0353   0.1786  0.2139

    Ópera (4 working docks)
    Bikes  No bike  No dock   Total
        0   1.2578   0.0102  1.2680
        1   0.5794   0.0470  0.6265
        2   0.2130   0.1690  0.3820  <- recommended
        3   0.0592   0.4629  0.5221
        4   0.0117   1.0404  1.0522

    Nuevos Ministerios (3 working docks)
    Bikes  No bike  No dock   Total
        0   0.1402   0.7161  0.8563  <- recommended
        1   0.0176   1.4131  1.4307
        2   0.0022   2.3071  2.3092
        3   0.0004   3.2826  3.2830

    Recommended division
    Station             Docks  Bikes  No bike  No dock   Total
    Lavapiés                5      4   0.2122   0.0203  0.2325
    Ópera                   4      2   0.2130   0.1690  0.3820
    Nuevos Ministerios      3      0   0.1402   0.7161  0.8563
    All stations           12      6   0.5654   0.9054  1.4708

    Fleet of 6: 6 at stations, 0 in the depot

Each station's table is its *curve*, which gives the riders whom it can be expected to turn away for each stock that it could start with. The last table is the *division* of the fleet. A bike that wouldn't help anywhere stays in the depot. Add `--brief` to leave out the curves.

The command exits with 0 once it has printed the plan. It exits with 1 for a mistake in the figures or too few bikes or moves for `--at-least`, 2 for a wrong option or an unreadable file, 3 if the plan couldn't be written, 102 if memory ran out, and 141 if its reader stopped early, as `head` does.

## Tonight's work

`--tonight` names a count of the bikes that stand at each station now. The rest of the fleet is in the depot. The option can only be given once, so put all districts in one file. After the division, the command then lists the stations whose stock should change, or says `Nothing to move`. Here the crew has time for three moves:

    out/bikes-at-dawn --fleet 6 --brief --tonight example/tonight.csv --moves 3 example/stations.csv example/chances.csv

It prints:

    Recommended division
    Station             Docks  Bikes  No bike  No dock   Total
    Lavapiés                5      4   0.2122   0.0203  0.2325
    Ópera                   4      2   0.2130   0.1690  0.3820
    Nuevos Ministerios      3      0   0.1402   0.7161  0.8563
    All stations           12      6   0.5654   0.9054  1.4708

    Fleet of 6: 6 at stations, 0 in the depot

    Tonight's work
    Station             Now  Collect  Drop  Morning
    Lavapiés              0        0     3        3
    Ópera                 3        1     0        2
    Nuevos Ministerios    2        2     0        0

    Moves: 3 (3 collected, 3 dropped)
    Depot: 1 now, 1 in the morning
    Disappointments: 6.0194 without the work, 1.8819 with it

**Where this list differs from the recommended division, the crew follows the list.** The division takes no account of where the bikes are. Here it has 4 at Lavapiés, which would take a fourth move.

A move carries one bike from a station or the depot to another station or the depot.

- `--moves N` allows at most N moves. Without it there's no limit.
- `--worth W` is the riders that a move must save to be worth making. It's written as a chance is, from 0 to 1, and is 0 if not given. A move that saves exactly W isn't made. **Use `--worth 0.0001`** to skip moves that save too little to show in four decimal places.
- `--at-least N` leaves at least N bikes at every station, as below. It's a whole number, and is 0 if not given.

All three need `--tonight`. Of the work that they allow, the one that's chosen has the least expected disappointments plus W for each move. A tie goes to the fewest moves, then to the fewest bikes at stations, and then to the most bikes at the first-listed station, at the second, and so on. So a bike that does no harm stays where it stands unless it's wanted elsewhere, and then it's used before one from the depot.

### A few bikes at every station

The work above empties Nuevos Ministerios, since it fills up later, and an early rider there finds nothing. This command leaves a bike there:

    out/bikes-at-dawn --fleet 6 --brief --tonight example/tonight.csv --at-least 1 example/stations.csv example/chances.csv

It prints:

    Recommended division
    Station             Docks  Bikes  No bike  No dock   Total
    Lavapiés                5      4   0.2122   0.0203  0.2325
    Ópera                   4      2   0.2130   0.1690  0.3820
    Nuevos Ministerios      3      0   0.1402   0.7161  0.8563
    All stations           12      6   0.5654   0.9054  1.4708

    Fleet of 6: 6 at stations, 0 in the depot

    Tonight's work
    Station             Now  Collect  Drop  Morning
    Lavapiés              0        0     4        4
    Ópera                 3        2     0        1
    Nuevos Ministerios    2        1     0        1

    Moves: 4 (3 collected, 4 dropped)
    Depot: 1 now, 0 in the morning
    Disappointments: 6.0194 without the work, 2.2897 with it

The curves and the division take no account of `--at-least`, so the division may still show fewer than N.

No station is collected down to fewer than N. One that has fewer is brought up, even if that saves no more than `--worth` or disappoints more riders, so the figure with the work may be higher than the one without it. The bikes come from wherever they're missed least, and their moves count toward `--moves`.

- **A station with fewer than N working docks gets as many bikes as fit.** Each has a line on standard error with its name and its working docks, in the order of the stations file.
- **If the fleet or `--moves` is too small, no plan is printed.** The message says how many bikes or moves are needed.

## The files

All three files are CSV in UTF-8, with a header. Semicolons and decimal commas, as a Spanish spreadsheet saves them, work too.

Lines may end in LF, CR LF, CR CR LF or a lone CR, even within one file, and the last needs no end.

A row is one line. A cell with a line break in it is refused, even in a column that isn't read, so **a spreadsheet with notes of several lines is refused** until each is put on one line. So is a lone `"` that's typed as a ditto mark.

Quoted cells on one line are fine, and may have plain spaces or tabs around them, but no other text. In a cell that doesn't begin with a quote, such as `26" wheels`, a quote is an ordinary character.

The first file lists the stations, each with from 0 to 1000 working docks:

    station,working_docks
    Ópera,4

The second has the chances. It needs exactly one row for each station and each period, in any order:

    station,time,rental,return,nothing
    Ópera,08:00,0.30,0.20,0.50
    Ópera,08:01,0.40,0.30,0.30

`time` is when the period starts, with seconds if you need them. A period has at most one rider, so keep it short.

Periods can't run past midnight, since 00:00 is the earliest time. So the file is refused if, in order of time, two neighbouring periods start more than twelve hours apart. Exactly twelve is fine.

Chances are from 0 to 1, with any number of decimal places, and may have an exponent, as in 3.3333333333333335e-05. Digits past the 18th place are dropped without rounding. One that's outside 0 to 1 as it's written is refused, however slightly.

Rental and return together may not be more than 1. `nothing` is optional, and is only a check: where it's given, the three must add up to between 0.999 and 1.001, with both ends allowed.

The count for `--tonight` has exactly one row for each station, with a whole number from 0 to its working docks. The counts may not add up to more than the fleet.

    station,bikes
    Ópera,3

## Limits

Check these things yourself, since none of them gets a warning:

- **A period that every station lacks isn't refused,** because times needn't be evenly spaced. The plan just leaves it out. With only one station, that goes for any row that you leave out.
- **Periods that cross midnight and span twelve hours or more aren't noticed,** unless two neighbours are more than twelve hours apart. 00:00 is then taken to come before 23:59.
- **A file that's cut short can still give a plan,** if the cut falls between periods or within its last number. A count that ends in `Sol,15`, cut to `Sol,1`, is taken for one bike.
- **A misspelled `nothing` is just another column,** so its check is off.

The arithmetic is exact, so the time grows with the docks, with the decimal places that are kept, and with the square of the periods. On four cores, 600 stations of 30 docks with chances to four places take about 2 seconds for 360 periods, and 14 seconds for 1,440. With unrounded chances, as a script writes them, they take about 5 and 65 seconds. At that size, `--tonight` adds too little time to notice.

**Periods of one second are slow.** Six hours of them took over 20 seconds for only four stations.

## What's proved

The compiler proves these things for every city, fleet and choice of options:

- **The curves are exact** for the chances that were read, and are only rounded as they're printed.
- **The division is the best one.** No other disappoints fewer riders, so moving a bike between stations never helps. No station gets fewer than zero bikes or more than its working docks, and the stations and the depot add up to the fleet.
- **The crew can do tonight's work.** It stays within `--moves` and each station's docks, accounts for every bike, and leaves every station with the bikes for `--at-least`, or full. It's refused for too few bikes or moves only if no work could do that.
- **No other work on those terms does better,** counting `--worth` for each move. Unless a station starts short of `--at-least`, the crew is only sent out if that disappoints fewer riders.
- **Once a file's rows and cells have been found, no row is lost or given to the wrong station.** Chances that don't add up, counts that don't fit, a station that's listed twice and a repeated row of chances are all refused. So is a station that lacks its count, or lacks a period that another has. Periods that really span less than twelve hours are never planned out of order.
- **The tables hold the figures of that plan,** and the command exits with 0 only if it has printed them, or its help.

The proofs are about runs that finish, and rely on the claims of Stet's libraries. A few things are checked as the program runs instead, such as that no number overflows and that no cell holds a line break. `stet prove --list-claims` lists exactly what's claimed.

## What's only tested

- Finding the rows, columns and cells in a file is only tested, and so are reading a cell as a chance or a time, deciding which names match, and refusing a repeated count.
- That the command never refuses a run that it should plan is only tested. So are reading the options, the words of each message and warning, and the exit code of each failure.
- Which station wins a tie, the curves' titles and how the tables are lined up are only tested.
- The proofs take the expected disappointments from a formula. Tests compare it with playing out every possible morning at small stations, and with a separate model for a city of 600.

`stet prove` checks the proofs, and `stet test --scripts` runs all the tests. One of them needs Python 3.
