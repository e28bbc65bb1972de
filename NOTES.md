# Notes

## Open questions
Only plain spaces and tabs are dropped beside a quote, though other kinds don't count around an unquoted cell. So a no-break or zero-width space after a closing quote is refused, and one before an opening quote makes the quotes part of the cell: a figure is then refused, and a name keeps its quotes. Should every kind of space be dropped there?

## Rules that must always hold
1. A station never holds fewer than zero bikes or more than its working docks.
2. Bikes assigned plus bikes left in the depot equal the fleet.
3. Moving one bike between stations can never improve the recommended division under the given figures.
4. No other division of the fleet disappoints fewer riders, and no bike leaves the depot for nothing.
5. A curve gives exactly the expected riders who find no bike and no free dock, for every starting stock.
6. Figures that are impossible, missing or given twice are refused, and never turned into a plan.
7. Every line of figures in the files, tonight's count included, is either used in the plan, or the run is refused.
8. The crew can always do tonight's work as printed. It needs no more moves than allowed, leaves each station between zero and its working docks, and the morning's stations and depot add up to the fleet.
9. No other work that keeps rules 8 and 10 does better, counting `--worth` for each move. With no limit and a worth of 0, it disappoints exactly as few riders as the recommended division, so long as that division keeps rule 10.
10. Tonight's work leaves every station with at least the bikes that `--at-least` asks for, or full if it has fewer working docks than that.
11. Line ends, and spaces around cells, never change the plan.

## Other rules
- In the recommended division, a bike that helps nowhere stays in the depot, even if there's a dock for it.
- Finding no bike and finding no dock each count as one disappointment.
- Each station is followed alone. A rider who's turned away doesn't try another, and leaves its stock as it was.
- When a bike would save exactly as much at two stations, it goes to the one that's listed first.
- Any saving sends a bike out, even one that's too small to show in four decimal places.
- Each printed figure is rounded by itself, with a half going up, so a total's last digits may differ from the sum of its printed parts.
- Stations are printed in the order, and with the spelling, of the stations file.
- Names of stations and columns match whatever their case and the spaces around them. Accents count.
- Spaces around any cell are dropped. Wherever spaces don't count, nor do zero-width ones.
- Plain spaces before an opening quote or after a closing one are dropped, and so are tabs unless they're the separator. In a cell that doesn't begin with a quote, a quote is an ordinary character. One that does must close it on its line, with no other text after it.
- Columns may come in any order. One that's read is refused if the header has it twice. Other columns are ignored, even if their names repeat.
- A row is one line. A cell with a line break in it is refused by the line on which it begins, even in the header, in a column that's ignored or in a row that's otherwise blank.
- A line ends at an LF together with any CRs just before it, or else at a CR. One file may mix them, and messages number the lines that way. Other characters, such as U+2028, don't end a line.
- Blank rows are ignored, above the header too. A row is blank if it has only spaces and separators.
- Any other row needs exactly one cell for each column of the header, counting those that are ignored.
- The separator is whichever of comma, semicolon, tab and bar finds the needed columns in the header. If tab and another both do, it's the other.
- Every station needs a row for every time in the chances file. A missing row is refused, and isn't taken for a quiet period.
- Times put the periods in order. They needn't be evenly spaced, so a period that every station lacks isn't refused.
- Periods don't run past midnight, and 00:00 is the earliest time. Two neighbouring periods that start more than twelve hours apart are refused, after any other mistake in the chances, and before any in the count.
- Times count to the millisecond, and finer digits are dropped.
- A station with no working docks is allowed, and all its riders are disappointed. A file with no stations or no periods is refused.
- A chance may have any number of decimal places, and any exponent. Digits past the 18th place are dropped without rounding, and all else is worked out exactly from what's left, sums included.
- A chance that's below 0 or above 1 as written is refused, however slightly. Zero with a minus sign is 0.
- Rental and return together may not be more than 1, whatever `nothing` is.
- Where `nothing` is given, the three chances have to add up to between 0.999 and 1.001, with both ends allowed. It never changes the plan.
- A blank `nothing` counts as not given.
- Tonight's count is read by the same rules as the other two files. Each station needs exactly one row, with a whole number from 0 to its working docks, and the counts may not add up to more than the fleet.
- A bad count, an unknown station or a repeated one is refused by its line. After the last row, the first-listed station that has none is refused by its name, and only then are the counts compared with the fleet.
- A night's moves are the larger of the bikes collected from stations and the bikes dropped at them. No station has both. The depot takes any number, and gives only what it holds.
- A move saves what collecting its bike and dropping it save together, and one that saves exactly `--worth` isn't made, unless `--at-least` needs it.
- A station is brought up to `--at-least` whatever that costs, with the bikes that are missed least, at stations or in the depot. Those moves count toward `--moves`. The curves and the recommended division take no account of it.
- Each station with too few working docks for `--at-least` gets a line on standard error after the plan, even if it's full already. A run that's refused has no such lines.
- If the fleet or `--moves` is too small for `--at-least`, the run is refused with 1. If both are, the fleet is reported.
- Of equally good work, the one with the fewest moves wins, then the one with the fewest bikes at stations, and then the one with the most bikes at the first-listed station, at the second, and so on.
- `--worth` is written as a chance is, so it may have a decimal comma or an exponent, and its digits past the 18th place are dropped.
- `--moves`, `--worth` and `--at-least` are refused without `--tonight`, even if they're 0.
- A second `--tonight` is refused with 2, even if it names the same file. If any other option is given twice, the last one counts.
- Only the first mistake is reported, and no plan is printed. A file that can't be read comes before any mistake in the figures, which are checked in the order stations, chances, count. Whether `--at-least` can be met is checked last.
