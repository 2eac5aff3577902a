# Reviews

## 2027-01-09, at d9179c0

All of this was seen on the built page, in Chromium.

### What was tried

- 349 random tables, for new cases and forecasts, with blanks, twins, paired columns, folds and named values. Each download and verdict was checked against a separate model. No link or gap was broken, no named row was trained on, no count was wrong, and nothing panicked. The model's only complaint was bug 3.
- Naming dates, codes and outcomes, naming twice, clearing, and then changing an answer or the table.
- Files with each separator and line ending, a byte order mark, stray quotes or a title, the same table twice, and the page's own download.
- 50,000 rows in 29 MB, and 20,000 columns in 24 MB. The slowest step was opening the wide one, in 21 s.

### Bugs, worst first

Unless it says otherwise, each table ends in `x`, which runs 1.5, 2.5 and so on, and `label`, the outcome, which alternates `ill` and `well`. The test is 20%.

**1. In a forecast, a named date can be trained on while the page says that it isn't.**

- *Input:* `date` has days 1 to 12 of each month of 2026, month first: `01/01/2026`, `01/02/2026`, … `12/12/2026`. Forecast with a gap of 1 day, and answer that 03/04/2026 means "March 4". Name `12 March 2026`, or `2026-03-12`.
- *Right:* the row `03/12/2026` is never trained on. She has said how this column is read, README.md says that she can, and its rule 9 is that no named row is trained on.
- *Seen:* `03/12/2026` is `train` in the download. The page says "1 row of “2026-03-12” is tested, and none is trained on", and counts the row for 3 December.
- *Also with ordinary monthly data:* four rows each of `1/1/2026`, `2/1/2026`, … `12/1/2026`, with the same answers. The reasoning says that the test starts at 2026-11-01, but naming that is refused: "No row has “2026-11-01”". Naming `11/1/2026` works, but the page and the reasoning then say that “2026-01-11” is tested.

**2. The page and the reasoning name a value that isn't in the table.**

- *Input:* `subject` has a trial's site and subject numbers, `1001-01` to `1001-05`, and the same for 1002 and 1003, with four rows each. It will be new. Name `1002-03`.
- *Right:* the page and the reasoning name “1002-03”, as the ticket asks.
- *Seen:* the right rows are tested, but both say "“1002-03-01” in `subject` is named for the test". Typing `1002` suggests `1002-01-01` to `1002-05-01`, and `1002-04-01` is accepted, though no row has it. In a column of months, `May 2026` likewise becomes “2026-05-01”.

**3. A forecast passes over a balanced split that drops nothing, for a test with no ill row.**

- *Input:* one row for each `day` from 1 to 100. `label` is `ill` on days 10, 20, 30, 40, 50, 60, 70 and 76, and `well` on the rest. Forecast with a gap of 1.
- *Right:* test days 76 to 100. That's balanced by README.md's rule and drops no row. README.md only lets a forecast pass over a balanced split that would drop many more rows, or named ones.
- *Seen:* the test is 20 rows, all `well`, and the verdict is "The split is the right size, but its outcomes shift". Five more draws gave the same verdict.

**4. The field says "No matches" when the value is exactly right.**

- *Input:* sites Leeds, York, Hull, Bath and Ely, with ten rows each. Type `Leeds` in "Value to test".
- *Right:* nothing says that the table lacks it.
- *Seen:* `Leed` suggests Leeds, and the last letter turns that into "No matches". It's accepted if she submits it anyway.

### For the owner to decide

These may be deliberate, and README.md names or implies most of them, but each could hurt a user.

Leaks with no warning:

- **A column in which nothing repeats links nothing.** With each `receiver` appearing once, four people were senders in the test and receivers in training. Timestamps that the page can't read, such as `2026-03-05 09:00:00 EST`, go the same way, so she's never asked about the day.
- **Nor does one in which only blanks repeat.** Of 30 rows at site `NA`, beside ten sites of one row, 25 were trained on and 5 tested, with no question.
- **An answer about twins outlives its table.** After "It's a coincidence" for one pair, a table with every row in it twice was split with no new question.
- **Dates that are read as numbers shrink the gap.** With months such as `202512` and a gap of 3, training ended at 202512 and the test began at 202601, "89 steps later". With days such as `20260428.0`, a gap of 7 gave 3 days.
- **Dates such as `26/05/22`, with the year first, are read with the day first,** and that can't be corrected. May was trained on and January tested. The only sign is the span, "from 2001-01-26 to 2028-05-26".
- **Old folds stay in a new download.** Open a download that has folds, name a site, and ask for no folds. The old `split` is renamed, but `fold_1` isn't, and it says `fit` for rows that are now tested.
- **A value with a zero-width space is another value.** With `C` named, rows that look just the same were trained on.

Surprises:

- **A forecast may test very little of the named hospital.** With Z on days 1 to 30, and four other sites on days 1 to 100, none of them new, the test had 1 row of Z and 284 of the others. The page does give Z's count.
- **It may also test too much.** With A on days 1 to 10 and Z on days 11 to 20, naming Z tests 50% of the rows, where dropping some of Z's would give 20%.
- **An edit can move a named date to other rows.** `2026-03-04` named the rows `04/03/2026`. Adding `05/13/2026` changed the guess at the order, so it named `03/04/2026`, and the first rows were trained on, with no notice.
- **Outcomes that differ only in case are one outcome.** With `AA`, `Aa` and `aa`, a test with no `aa` was called balanced.
- **Adding a row to a forecast forgets its gap.** She's asked again, but the field has 7, and not her 30.
- **A cell such as `=1+1` is downloaded as it is,** for a spreadsheet to run.
