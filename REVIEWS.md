# Reviews

## 2027-01-08, after `--at-least` was added

**No bug found.**

### What was tried
- 6,000 small cities through the built program, against a separate model in exact fractions that tries every morning. They had many ties, closed stations, awkward names, all four separators, and shuffled rows and columns, with `--moves`, `--worth` and `--at-least` together. Every curve, division, crew's list, warning and shortage agreed.
- 6,000 damaged copies of the example's files. None caused a panic, and no refusal printed a plan.
- The edges of chances, times, dock counts and options, up to 100,000 digits and exponents past 64 bits. Names that look alike or have control characters. Files in Latin-1 and UTF-16.
- Links, pipes, a file's contents given twice, one file as both stations and count, the program's output as its input, a file replaced during 300 runs, and a full or closed output.
- Large cities, in single runs. The three of README.md's times that were measured again hold. With `--at-least`, 3,000 stations of 40 docks take 10 s for 360 periods, and 600 of 1000 docks take 18 s and 600 MB.

### For the owner to decide
None of these is counted as a bug, but each could hurt a user.

1. **A file that's cut short can still give a plan, with no warning.** Sort example/chances.csv by time and cut it after 08:02. With a fleet of 6, Lavapiés gets 3 bikes instead of 4, and 0.1845 disappointments are promised instead of 1.4708. A count file whose last line, `Sol,15`, is cut to `Sol,1` has the crew drop 9 bikes for `--at-least 10`, where there are only 5 free docks of 20. You've accepted that a period which every station lacks isn't refused. Should the output say which periods were read, and should a last line with no line end get a warning?
2. **`--at-least` fills a station that has too few docks, and doesn't say which** (question 1 in NOTES.md). Take Sol, empty, with 2 docks and one period with a 0.9 chance of a return. With a fleet of 5 and `--at-least 3`, it ends with 2 bikes, the disappointments go from 0.0000 to 0.9000, and the run exits with 0. The warning gives only a number of stations, on standard error, so a saved list doesn't have it. Should the list name them?
3. **Being one bike or one move short of `--at-least` leaves the crew with no list** (question 2 in NOTES.md). The example with `--fleet 8 --at-least 3` is refused, since it needs 9 bikes. The message is right, but a run that nobody watches produces nothing that night.
4. **Very short periods are slow.** README.md advises short periods, allows seconds, and says that the time grows with the square of the periods. Six hours by the second, at just 4 stations of 30 docks, take 21 s with chances to four places, and 108 s with unrounded ones. At that rate 600 stations would take from about one to over four hours, with no sign of progress. Is a warning or a limit wanted?
5. **Quotes are read more strictly than NOTES.md suggests.** It says that spaces around any cell are dropped, and that other columns are ignored. But `"Ópera" ,4` and `Ópera, "4"` are refused, and so is `26" wheels` in a column of notes. That's standard CSV, and the message names the line. Should these be accepted, or the rule be written down?
6. **A misspelled `nothing` turns its check off without a word.** Under the heading `nothng` it's just another column, so chances that add up to 1.5 are planned. Should ignored columns be named on standard error?
