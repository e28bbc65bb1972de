# Notes

## Open questions
There are none.

## Rules that must always hold
1. A station never holds fewer than zero bikes or more than its working docks.
2. Bikes assigned plus bikes left in the depot equal the fleet.
3. Moving one bike between stations can never improve the recommended division under the given figures.
4. No other division of the fleet disappoints fewer riders, and no bike leaves the depot for nothing.
5. A curve gives exactly the expected riders who find no bike and no free dock, for every starting stock.
6. Figures that are impossible, missing or given twice are refused, and never turned into a plan.
7. Every line of figures in the two files is either used in the plan, or the run is refused.

## Other rules
- A bike that helps nowhere stays in the depot, even if there's a dock for it.
- Finding no bike and finding no dock each count as one disappointment.
- Each station is followed alone. A rider who's turned away doesn't try another, and leaves its stock as it was.
- When a bike would save exactly as much at two stations, it goes to the one that's listed first.
- Any saving sends a bike out, even one that's too small to show in four decimal places.
- Each printed figure is rounded by itself, with a half going up, so a total's last digits may differ from the sum of its printed parts.
- Stations are printed in the order, and with the spelling, of the stations file.
- Names of stations and columns match whatever their case and the spaces around them. Accents count.
- Spaces around any cell are dropped. Wherever spaces don't count, nor do zero-width ones.
- Columns may come in any order. One that's read is refused if the header has it twice. Other columns are ignored, even if their names repeat.
- A row is one line. A cell with a line break in it is refused by the line on which it begins, even in the header, in a column that's ignored or in a row that's otherwise blank. A line break is an LF or a CR. Other characters, such as U+2028, don't end a line.
- Blank rows are ignored, above the header too. A row is blank if it has only spaces and separators.
- Any other row needs exactly one cell for each column of the header, counting those that are ignored.
- The separator is whichever of comma, semicolon, tab and bar finds the needed columns in the header.
- Every station needs a row for every time in the chances file. A missing row is refused, and isn't taken for a quiet period.
- Times only put the periods in order. They needn't be evenly spaced, so a period that every station lacks isn't refused.
- Periods don't run past midnight, and 00:00 is the earliest time.
- Times count to the millisecond, and finer digits are dropped.
- A station with no working docks is allowed, and all its riders are disappointed. A file with no stations or no periods is refused.
- A chance may have any number of decimal places, and any exponent. Digits past the 18th place are dropped without rounding, and all else is worked out exactly from what's left, sums included.
- A chance that's below 0 or above 1 as written is refused, however slightly. Zero with a minus sign is 0.
- Rental and return together may not be more than 1, whatever `nothing` is.
- Where `nothing` is given, the three chances have to add up to between 0.999 and 1.001, with both ends allowed. It never changes the plan.
- A blank `nothing` counts as not given.
- If an option is given twice, the last one counts.
- Only the first mistake is reported, and no plan is printed.
