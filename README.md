# Bikes at Dawn

Works out how many riders can be expected to find no bike or no free dock, for every stock that each station could start the morning with. It then shares out the fleet so as to disappoint the fewest.

## Running it

    stet release -o out/bikes-at-dawn
    out/bikes-at-dawn --fleet 6 example/stations.csv example/chances.csv

It prints a curve like this for each station, and then the division. `--brief` prints only the division.

    Ópera (4 working docks)
    Bikes  No bike  No dock   Total
        0   1.2578   0.0102  1.2680
        1   0.5794   0.0470  0.6265
        2   0.2130   0.1690  0.3820  <- recommended
        3   0.0592   0.4629  0.5221
        4   0.0117   1.0404  1.0522

    Recommended division
    Station             Docks  Bikes  No bike  No dock   Total
    Lavapiés                5      4   0.2122   0.0203  0.2325
    Ópera                   4      2   0.2130   0.1690  0.3820
    Nuevos Ministerios      3      0   0.1402   0.7161  0.8563
    All stations           12      6   0.5654   0.9054  1.4708

    Fleet of 6: 6 at stations, 0 in the depot

A bike that wouldn't help anywhere stays in the depot.

It exits with 1 for a mistake in the figures, 2 for a wrong option or an unreadable file, 3 if output was lost, and 102 if memory ran out.

## The two files

Both are CSV in UTF-8, with a header. Semicolons and decimal commas, as a Spanish spreadsheet saves them, work too.

    station,working_docks
    Ópera,4

The second has a row for each station and each period, in any order:

    station,time,rental,return,nothing
    Ópera,08:00,0.30,0.20,0.50
    Ópera,08:01,0.40,0.30,0.30

`time` is when the period starts, with seconds if you need them. A period has at most one rider, so keep it short. Chances are from 0 to 1, with up to 18 decimal places. `nothing` is optional, and where it's given the three must add up to exactly 1.

The arithmetic is exact, so the time grows with the decimal places and with the square of the periods. On four cores, 600 stations of 30 docks with chances to four places take about 1 second for 360 periods, and 8 seconds for 1,440.

## What's proved

For any fleet, and any city once its files have been read (see `Plan` in src/plan.stet):

- No station is given fewer than zero bikes or more than its working docks, and no rider takes it outside them.
- Bikes assigned plus bikes left in the depot equal the fleet.
- Each curve is exactly the expected riders who find no bike and no free dock, as `turned_away` in src/curve.stet defines them.
- Moving one bike between stations never improves the division. Nor does any other division of the fleet, and any that sends fewer bikes out is worse.

Two smaller steps are proved by themselves. Turning a period's decimal chances into whole numbers changes none of them, and rounding a figure for print changes it by at most 0.00005.

## What's only tested

- Reading the files, refusing wrong figures, and giving each station its own periods in order.
- Putting each figure in its place in the tables, adding up the "All stations" row, and who wins a tie.
- That `turned_away` means what the spec does. Curves are compared with playing out every possible morning at small stations, and with a separate model of 600 stations in test/large_city.py, which needs Python 3.

Indexes and overflow are checked at run time, and so is that all stations' chances are counted in the same units. The proofs are about runs that finish.
