# Bikes at Dawn

Works out how many riders can be expected to find no bike or no free dock, for every stock that each station could start the morning with. It then shares out the fleet so as to disappoint the fewest. Given where the bikes are now, it tells the crew what to collect and drop.

## Running it

    stet release -o out/bikes-at-dawn
    out/bikes-at-dawn --fleet 6 example/stations.csv example/chances.csv

It prints a curve like this for each station, and then the division. `--brief` leaves out the curves.

    Ópera (4 working docks)
    Bikes  No bike  No dock   Total
        0   1.2578   0.0102  1.2680
        1   0.5794   0.0470  0.6265
        2   0.2130   0.1690  0.3820  <- recommended
        3   0.0592   0.4629  0.5221
        4   0.0117   1.0404  1.0522

    Recommended division
    Station             Docks  Bikes  No bike  No dock   Total
    Lavapiés                5      4   0.2122   0.0203  0.2325
    Ópera                   4      2   0.2130   0.1690  0.3820
    Nuevos Ministerios      3      0   0.1402   0.7161  0.8563
    All stations           12      6   0.5654   0.9054  1.4708

    Fleet of 6: 6 at stations, 0 in the depot

A bike that wouldn't help anywhere stays in the depot.

It exits with 1 for a mistake in the figures or too few bikes or moves for `--at-least`, 2 for a wrong option or an unreadable file, 3 if the plan couldn't be written, 102 if memory ran out, and 141 if its reader stopped early, as `head` does.

## Tonight's work

`--tonight` names a count of the bikes that stand at each station now. The rest of the fleet is in the depot. It can only be given once, so put all districts in one file.

    out/bikes-at-dawn --fleet 6 --tonight example/tonight.csv --moves 3 example/stations.csv example/chances.csv

After the division, it lists the stations whose stock should change, or says `Nothing to move`:

    Tonight's work
    Station             Now  Collect  Drop  Morning
    Lavapiés              0        0     3        3
    Ópera                 3        1     0        2
    Nuevos Ministerios    2        2     0        0

    Moves: 3 (3 collected, 3 dropped)
    Depot: 1 now, 1 in the morning
    Disappointments: 6.0194 without the work, 1.8819 with it

**Where this list differs from the recommended division, the crew follows the list.** The division takes no account of where the bikes are. Here it has 4 at Lavapiés, which would take a fourth move.

A move carries one bike from a station or the depot to another station or the depot.

- `--moves N` allows at most N moves. Without it there's no limit.
- `--worth W` is the riders that a move must save to be worth making. It's written as a chance is, from 0 to 1, and is 0 if not given. A move that saves exactly W isn't made. **Use `--worth 0.0001`** to skip moves that save too little to show in four decimal places.
- `--at-least N` leaves at least N bikes at every station, as below. It's a whole number, and is 0 if not given.

All three need `--tonight`. Of the work that they allow, the one that's chosen has the least expected disappointments plus W for each move. A tie goes to the fewest moves, then to the fewest bikes at stations, and then to the most bikes at the first-listed station, at the second, and so on. So a bike that does no harm stays where it stands unless it's wanted elsewhere, and then it's used before one from the depot.

### A few bikes at every station

The work above empties Nuevos Ministerios, since it fills up later, and an early rider there finds nothing. To stop that:

    out/bikes-at-dawn --fleet 6 --tonight example/tonight.csv --at-least 1 example/stations.csv example/chances.csv

The curves and the division stay as they are, so the division may still show fewer than N. The work becomes:

    Tonight's work
    Station             Now  Collect  Drop  Morning
    Lavapiés              0        0     4        4
    Ópera                 3        2     0        1
    Nuevos Ministerios    2        1     0        1

    Moves: 4 (3 collected, 4 dropped)
    Depot: 1 now, 0 in the morning
    Disappointments: 6.0194 without the work, 2.2897 with it

No station is collected down to fewer than N. One that has fewer is brought up, even if that saves no more than `--worth` or disappoints more riders, so the figure with the work may be higher than the one without it. The bikes come from wherever they're missed least, and their moves count toward `--moves`.

- **A station with fewer than N working docks gets as many bikes as fit.** Each has a line on standard error with its name and its working docks, in the order of the stations file.
- **If the fleet or `--moves` is too small, no plan is printed.** The message says how many bikes or moves are needed.

## The files

All are CSV in UTF-8, with a header. Semicolons and decimal commas, as a Spanish spreadsheet saves them, work too.

Lines may end in LF, CR LF, CR CR LF or a lone CR, even within one file, and the last needs no end.

A row is one line. A cell with a line break in it is refused, even in a column that isn't read, so **a spreadsheet with notes of several lines is refused** until each is put on one line. So is a lone `"` that's typed as a ditto mark.

Quoted cells on one line are fine, and may have plain spaces or tabs around them, but no other text. In a cell that doesn't begin with a quote, such as `26" wheels`, a quote is an ordinary character.

    station,working_docks
    Ópera,4

A station has from 0 to 1000 working docks.

The second has a row for each station and each period, in any order:

    station,time,rental,return,nothing
    Ópera,08:00,0.30,0.20,0.50
    Ópera,08:01,0.40,0.30,0.30

`time` is when the period starts, with seconds if you need them. A period has at most one rider, so keep it short.

Periods can't run past midnight, since 00:00 is the earliest time. So the file is refused if, in order of time, two neighbouring periods start more than twelve hours apart. Exactly twelve is fine.

Chances are from 0 to 1, with any number of decimal places, and may have an exponent, as in 3.3333333333333335e-05. Digits past the 18th place are dropped without rounding. One that's outside 0 to 1 as it's written is refused, however slightly.

Rental and return together may not be more than 1. `nothing` is optional, and is only a check: where it's given, the three must add up to between 0.999 and 1.001, with both ends allowed.

The count for `--tonight` has exactly one row for each station, with a whole number from 0 to its working docks. The counts may not add up to more than the fleet.

    station,bikes
    Ópera,3

Check two things yourself, since neither gets a warning:

- **A period that every station lacks isn't refused,** because times needn't be evenly spaced. The plan just leaves it out. With only one station, that goes for any row that you leave out.
- **Periods that cross midnight and span twelve hours or more still aren't noticed,** unless two neighbours are more than twelve hours apart. 00:00 is then taken to come before 23:59.

The arithmetic is exact, so the time grows with the docks, with the decimal places that are kept, and with the square of the periods. On four cores, 600 stations of 30 docks with chances to four places take about 2 seconds for 360 periods, and 14 seconds for 1,440. With unrounded chances, as a script writes them, they take about 5 and 65 seconds. At that size, `--tonight` adds too little time to notice.

## What's proved

The proofs are about the plans that are printed, and about the single checks below. That the command as a whole never refuses a run that it should plan is only tested.

**Reading** (src/sheet.stet, src/chances.stet, src/figures.stet and src/timetable.stet). These proofs start from a file's rows and cells. Finding those in its text, choosing the columns to read, turning a cell into a chance or a time, and deciding which names match are only tested.

- No row of figures that's accepted has a line break in any of its cells.
- A header is refused if it lacks a column that's needed, or has one twice that's read.
- Each value comes from the cell under its column's name. A blank cell is never taken for a value, and a filled one is never taken for a blank.
- Any whole number of docks from 0 to 1000 is accepted, and nothing else is.
- One step of reading a chance is proved: a number from 0 to 1 is kept exactly, if it has a decimal point rather than a comma, at most 18 places, and at most three digits in any exponent.
- Each row of the stations file makes one station, in order, with its name and docks. No two stations have names that match.
- Each row of chances goes to the station that it names. Whatever the order of the rows, a station gets one period for each time, from the earliest, with exactly its own row's chances.
- A row's chances are refused if rental and return add up to more than 1, or if `nothing` is given and the three don't add up to between 0.999 and 1.001. No other sum is refused, and `nothing` never changes the plan.
- Two rows for one station and time are refused.
- A file of chances is refused if it has no rows, if a station has no row for a time that another has, or if two neighbouring periods start more than twelve hours apart. Otherwise it's accepted if its header and each of its rows are.
- Periods that really span less than twelve hours are never planned in the wrong order, at whatever time they begin.
- Any whole number of bikes from 0 to its station's docks is accepted as a count, and nothing else is.
- If tonight's file is accepted, every station has a row, each row gives the count of the station that it names, and the counts add up to no more than the fleet.

**Planning,** for any city and any fleet (see `Plan` in src/plan.stet):

- No station is given fewer than zero bikes or more than its working docks, and no rider takes it outside them.
- Bikes assigned plus bikes left in the depot equal the fleet.
- Each curve is exactly the expected riders who find no bike and no free dock, as `turned_away` in src/curve.stet defines them.
- Moving one bike between stations never improves the division.
- No other division of the fleet disappoints fewer riders, and any that sends fewer bikes out disappoints more.

**Tonight's work,** for any count, limit, worth and `--at-least` (see `Work` in src/work.stet):

- It needs no more moves than allowed, and leaves each station between zero and its working docks.
- The morning's stations and depot add up to the fleet, and the depot never ends below zero.
- Every station is left with enough: at least N bikes, or full if it has fewer than N working docks. None is collected down to fewer than N.
- A shortage of bikes or moves is reported only if no work could leave enough at every station.
- No other work that leaves enough within the allowed moves does better, counting the worth of each move, and any with fewer moves does worse.
- With no limit and a worth of 0, it disappoints exactly as few riders as the recommended division, unless the division leaves some station short of `--at-least`.
- If the crew is told to move anything, fewer riders are disappointed than if it did nothing, unless some station starts the night short of `--at-least`.

**Printing** (src/report.stet and src/main.stet). These proofs stop at the cells that are handed to the library's `unicode.format_table`. How it lines them up is only tested.

- The division has a row for each station, in order, with its name, docks, planned bikes and the disappointments for that stock. "All stations" has their sums, taken before rounding.
- Every number in the Bikes column fits its station, and the stations' bikes plus the depot's on the last line equal the fleet.
- A curve has a row for each stock with that stock's disappointments, and just the planned one is marked.
- The crew's list has a row for just the stations whose stock changes, in order, with the count, the bikes to collect or to drop, and the morning's stock. The lines below it have that work's moves, its depot, and all stations' disappointments without it and with it.
- Each figure is the exact one rounded to four decimal places, with a half going up.
- The tables are for the files and the options that were read. The crew's list is printed with `--tonight` and never without it, and `--brief` leaves out the curves.
- Apart from `--help`, the command exits with 0 only if it wrote these tables to standard output, once, and nothing else. If the figures are refused, no plan is printed.

## What's only tested

- Finding a file's lines, separator, header, rows and cells, and ignoring blank rows and other columns. In generated files with mixed line ends, and with quotes and line breaks in their notes, every line is read, or the first that can't be is named. Line breaks in the header and in blank rows are tried too.
- That line ends, and spaces around cells, never change the plan. Generated files give the same cells with any run of CRs and LFs between their rows, and with spaces, tabs and quotes around each cell.
- Reading a cell as a chance or a time. Generated rows are written with each separator and read back. Long chances are compared with exact division, and every text of up to five characters from `019.+-eE` and a space with the library's reading of it.
- Dropping the spaces around a cell, and which names match: case and outer spaces don't count, and accents do.
- That a valid header or row is accepted, and that a chance outside 0 to 1 gets a message. Generated cities are read from shuffled rows, and again with a row lost or repeated.
- That a valid count file is accepted, and that one with a repeated station is refused.
- Reading the options and the files, refusing a second `--tonight`, the words and numbers of each refusal, the warnings about stations with too few docks, and which exit code each failure gets.
- Lining up the tables, each curve's title, and who wins a tie, apart from the rules on the fewest bikes out in the division and the fewest moves in the work. The work is compared with trying every morning in generated cities of four stations, with all three rules for ties, and each `--at-least` from 0 to 5.
- That `turned_away` means what the spec does. Curves are compared with playing out every possible morning at small stations. test/large_city.py, which needs Python 3, gives the built program 600 stations in shuffled rows, first with chances to four places, and then with unrounded ones and a station of 1000 docks. It checks every cell of the division, and up to two stocks on each curve, against a separate model. For the first city it also checks three nights' work: with no limit, with 1,000 moves, and with 1,000 moves and `--at-least 3`.

## What's checked at run time

Indexes, overflow and the ranges of types, where the compiler hasn't proved them, and that all stations' chances are counted in the same units. The proofs are about runs that finish, and rely on the claims of Stet's libraries.
