# Reviews

## 2027-01-08, after `--at-least` was added

**No bug found.**

### What was tried
- 6,000 small cities through the built program, against a separate model in exact fractions that tries every morning. They had many ties, closed stations, awkward names, all four separators, and shuffled rows and columns, with `--moves`, `--worth` and `--at-least` together. Every curve, division, crew's list, warning and shortage agreed.
- 6,000 damaged copies of the example's files. None caused a panic, and no refusal printed a plan.
- The edges of chances, times, dock counts and options, up to 100,000 digits and exponents past 64 bits. Names that look alike or have control characters. Files in Latin-1 and UTF-16.
- Links, pipes, a file's contents given twice, one file as both stations and count, the program's output as its input, a file replaced during 300 runs, and a full or closed output.
- Large cities, in single runs. The three of README.md's times that were measured again hold. With `--at-least`, 3,000 stations of 40 docks take 10 s for 360 periods, and 600 of 1000 docks take 18 s and 600 MB.

### For the owner to decide
None of these is counted as a bug, but each could hurt a user.

1. **A file that's cut short can still give a plan, with no warning.** Sort example/chances.csv by time and cut it after 08:02. With a fleet of 6, Lavapiés gets 3 bikes instead of 4, and 0.1845 disappointments are promised instead of 1.4708. A count file whose last line, `Sol,15`, is cut to `Sol,1` has the crew drop 9 bikes for `--at-least 10`, where there are only 5 free docks of 20. You've accepted that a period which every station lacks isn't refused. Should the output say which periods were read, and should a last line with no line end get a warning?
2. **`--at-least` fills a station that has too few docks, and doesn't say which** (question 1 in NOTES.md). Take Sol, empty, with 2 docks and one period with a 0.9 chance of a return. With a fleet of 5 and `--at-least 3`, it ends with 2 bikes, the disappointments go from 0.0000 to 0.9000, and the run exits with 0. The warning gives only a number of stations, on standard error, so a saved list doesn't have it. Should the list name them?
3. **Being one bike or one move short of `--at-least` leaves the crew with no list** (question 2 in NOTES.md). The example with `--fleet 8 --at-least 3` is refused, since it needs 9 bikes. The message is right, but a run that nobody watches produces nothing that night.
4. **Very short periods are slow.** README.md advises short periods, allows seconds, and says that the time grows with the square of the periods. Six hours by the second, at just 4 stations of 30 docks, take 21 s with chances to four places, and 108 s with unrounded ones. At that rate 600 stations would take from about one to over four hours, with no sign of progress. Is a warning or a limit wanted?
5. **Quotes are read more strictly than NOTES.md suggests.** It says that spaces around any cell are dropped, and that other columns are ignored. But `"Ópera" ,4` and `Ópera, "4"` are refused, and so is `26" wheels` in a column of notes. That's standard CSV, and the message names the line. Should these be accepted, or the rule be written down?
6. **A misspelled `nothing` turns its check off without a word.** Under the heading `nothng` it's just another column, so chances that add up to 1.5 are planned. Should ignored columns be named on standard error?

## 2027-01-08, a second review of the same code

**No bug found.** The six cases above still stand.

### What was tried
- The released program, made in a clean checkout by README.md's command. It gives README.md's three plans, and the answers to all 24 given cases. A city of 600 stations gets the same output on one, two and four cores, and from `stet build` with a Spanish locale and time zone.
- 1,500 cities too large for trying every morning, with 5 to 25 stations and up to 120 periods, against a separate exact model. They had twin stations, chances of 18 places, chances within 1e-18 of 0 and of 1, figures on a rounding half, and one time written in several ways. Every printed line agreed, as did the 325 refusals for a shortage. Where there was no `--moves`, giving the morning back as the count always gave `Nothing to move`.
- 3,000 sets of files with one mistake each, among blank rows, byte-order marks, quotes and mixed line ends. Every refusal named the right file and line.
- Files in the style of R, pandas and Excel, and ones with a title, a `sep=;` line, a row of totals or a second header. Twenty ways to write a time, and options such as `--moves 1.000`. Each was read rightly or refused.
- Many ties and many stations, in single runs. When all stations share four sets of unrounded chances for 360 periods, 600 stations are about as quick as before, and 3,000 take 43 s instead of 23 s. 20,000 stations with 200,000 bikes and 60 periods take 33 s, or 48 s with `--tonight`.

### For the owner to decide
These aren't counted as bugs either, and are numbered on from the list above.

7. **A second `--tonight` drops the first file without a word.** With `--tonight north.csv --tonight south.csv`, the first is never opened, and needn't exist. Files for two districts are still refused, since stations are missing, but of two full counts only the last is used. NOTES.md says that the last of a repeated option counts, and also, in rule 7, that no line of figures is lost. Should a second count file be refused?
8. **Periods on both sides of midnight can turn the plan around.** Take Sol with 1 dock, a fleet of 1, a 0.9 chance of a rental at 23:59 and a 0.9 chance of a return at 00:00. It gets no bike, and 0.0900 disappointments are promised. In the real order that's 0.9000, and one bike would give 0.0900. You've accepted this, and README.md warns of it, but the run doesn't. Should a gap of over twelve hours between periods get a warning?
9. **Without `--worth`, the crew is sent out for savings too small to show.** Take Sol with 10 bikes in 20 docks, a fleet of 20, and 60 periods with a 0.02 chance of a rental and none of a return. The list has 10 moves, fills every dock, and ends `0.0000 without the work, 0.0000 with it`. In a quiet city of 600 stations, 212 of 2,186 moves saved 0.005 riders in all. That's as you asked, and `--worth 0.0001` stops it. Should README.md advise that?
10. **A script's rounding can get a whole file refused.** Python writes `1 - 0.7` as 0.30000000000000004, so beside a rental of 0.7 it gets "add up to more than 1, so try shorter periods". A `nothing` of `1 - 0.9 - 0.1` is written as -2.7755575615628914e-17, and is refused too. Both follow your rules, and only touch periods that are sure to have a rider. Should so small an excess be allowed?
11. **Lines that end in a lone CR, or in CR CR LF, are refused,** with `line 1: a CR isn't followed by an LF`. Old Mac spreadsheets write the first, and Python's `csv` writes the second on Windows unless the file is opened with `newline=""`. NOTES.md says that a line break is an LF or a CR, so a reader would expect them to work. Should they be accepted, or the rule be written down?
