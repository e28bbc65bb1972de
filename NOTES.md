# Notes

## Rules that must always hold
1. A station never holds fewer than zero bikes or more than its working docks.
2. Bikes assigned plus bikes left in the depot equal the fleet.
3. Moving one bike between stations can never improve the recommended division under the given figures.
4. No other division of the fleet disappoints fewer riders, and no bike leaves the depot for nothing.
5. A curve gives exactly the expected riders who find no bike and no free dock, for every starting stock.
6. Figures that are impossible, missing or given twice are refused, and never turned into a plan.
7. Every line of figures in the files, tonight's count included, is either used in the plan, or the run is refused.
8. The crew can always do tonight's work as printed. It needs no more moves than allowed, leaves each station between zero and its working docks, and the morning's stations and depot add up to the fleet.
9. No other work that keeps rules 8 and 10 does better, counting `--worth` for each move. With no limit and a worth of 0, it disappoints exactly as few riders as the recommended division, so long as that division keeps rule 10.
10. Tonight's work leaves every station with at least the bikes that `--at-least` asks for, or full if it has fewer working docks than that.
11. Line ends never change the plan. Nor do spaces around an unquoted cell, or plain spaces and tabs around a quoted one. A tab that's the file's separator isn't a space.

## Other rules
These add to SPEC.md and README.md.

### Planning and printing
- Each station is followed alone. A rider who finds no bike or no dock counts as one disappointment, doesn't try another station, and doesn't change the stock.
- In the division, any saving sends a bike out, however small. If it's the same at two stations, the bike goes to the one that's listed first.
- A night's moves are the larger of the bikes collected and the bikes dropped, and no station has both. A move saves what its two ends save together. The depot takes any number of bikes, and gives only what it holds.
- Stations are printed in the order, and with the spelling, of the stations file.
- Each figure is rounded by itself, with a half going up, so a total's last digits may differ from the sum of its printed parts.
- The warnings about too few docks come after the plan, and cover a station that's full already. A refused run has none.

### Reading, in all three files
- The separator is whichever of comma, semicolon, tab and bar finds the needed columns in the header. Tab loses a tie.
- Columns may come in any order. One that's read can't be in the header twice, and the others are ignored, even if their names repeat.
- A row with only spaces and separators is ignored, above the header too. Any other needs exactly one cell for each column of the header.
- Names of stations and columns match whatever their case, but accents count.
- Zero-width and no-break spaces count as spaces, except beside a quote. After a closing quote they're refused, and before an opening one they make the quotes part of the cell.
- A line ends at an LF together with any CRs just before it, or else at a CR, and at nothing else. A cell with a line break is refused by the line on which it begins, even in the header or in a row that's otherwise blank.
- Times count to the millisecond, and finer digits are dropped.
- Chances are added up after their digits past the 18th place are dropped. Zero with a minus sign is 0, and a blank `nothing` counts as not given.
- A file with no stations or no periods is refused.

### Refusing
- `--moves`, `--worth` and `--at-least` need `--tonight` even if they're 0, and a second `--tonight` is refused even if it names the same file. Of any other repeated option, the last counts.
- Only the first mistake is reported, and no plan is printed. The order is the options, a file that can't be read, the stations, the chances, the count, too few bikes for `--at-least`, and then too few moves.
- Within a file, a bad, unknown or repeated row is refused by its line. A missing row comes next, and is named by its earliest time and then its first-listed station. Last come periods that are too far apart, or counts that add up to more than the fleet.
