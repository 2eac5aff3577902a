# Reviews

## 2027-01-09, at d9179c0

All of this was seen on the built page, in Chromium.

### What was tried

- 349 random tables, for new cases and forecasts, with blanks, twins, paired columns, folds and named values. Each download and verdict was checked against a separate model. No link or gap was broken, no named row was trained on, no count was wrong, and nothing panicked. The model's only complaint was bug 3.
- Naming dates, codes and outcomes, naming twice, clearing, and then changing an answer or the table.
- Files with each separator and line ending, a byte order mark, stray quotes or a title, the same table twice, and the page's own download.
- 50,000 rows in 29 MB, and 20,000 columns in 24 MB. The slowest step was opening the wide one, in 21 s.

### Bugs, worst first

Unless it says otherwise, each table ends in `x`, which runs 1.5, 2.5 and so on, and `label`, the outcome, which alternates `ill` and `well`. The test is 20%.

**1. In a forecast, a named date can be trained on while the page says that it isn't.**

- *Input:* `date` has days 1 to 12 of each month of 2026, month first: `01/01/2026`, `01/02/2026`, … `12/12/2026`. Forecast with a gap of 1 day, and answer that 03/04/2026 means "March 4". Name `12 March 2026`, or `2026-03-12`.
- *Right:* the row `03/12/2026` is never trained on. She has said how this column is read, README.md says that she can, and its rule 9 is that no named row is trained on.
- *Seen:* `03/12/2026` is `train` in the download. The page says "1 row of “2026-03-12” is tested, and none is trained on", and counts the row for 3 December.
- *Also with ordinary monthly data:* four rows each of `1/1/2026`, `2/1/2026`, … `12/1/2026`, with the same answers. The reasoning says that the test starts at 2026-11-01, but naming that is refused: "No row has “2026-11-01”". Naming `11/1/2026` works, but the page and the reasoning then say that “2026-01-11” is tested.

**2. The page and the reasoning name a value that isn't in the table.**

- *Input:* `subject` has a trial's site and subject numbers, `1001-01` to `1001-05`, and the same for 1002 and 1003, with four rows each. It will be new. Name `1002-03`.
- *Right:* the page and the reasoning name “1002-03”, as the ticket asks.
- *Seen:* the right rows are tested, but both say "“1002-03-01” in `subject` is named for the test". Typing `1002` suggests `1002-01-01` to `1002-05-01`, and `1002-04-01` is accepted, though no row has it. In a column of months, `May 2026` likewise becomes “2026-05-01”.

**3. A forecast passes over a balanced split that drops nothing, for a test with no ill row.**

- *Input:* one row for each `day` from 1 to 100. `label` is `ill` on days 10, 20, 30, 40, 50, 60, 70 and 76, and `well` on the rest. Forecast with a gap of 1.
- *Right:* test days 76 to 100. That's balanced by README.md's rule and drops no row. README.md only lets a forecast pass over a balanced split that would drop many more rows, or named ones.
- *Seen:* the test is 20 rows, all `well`, and the verdict is "The split is the right size, but its outcomes shift". Five more draws gave the same verdict.

**4. The field says "No matches" when the value is exactly right.**

- *Input:* sites Leeds, York, Hull, Bath and Ely, with ten rows each. Type `Leeds` in "Value to test".
- *Right:* nothing says that the table lacks it.
- *Seen:* `Leed` suggests Leeds, and the last letter turns that into "No matches". It's accepted if she submits it anyway.

### For the owner to decide

These may be deliberate, and README.md names or implies most of them, but each could hurt a user.

Leaks with no warning:

- **A column in which nothing repeats links nothing.** With each `receiver` appearing once, four people were senders in the test and receivers in training. Timestamps that the page can't read, such as `2026-03-05 09:00:00 EST`, go the same way, so she's never asked about the day.
- **Nor does one in which only blanks repeat.** Of 30 rows at site `NA`, beside ten sites of one row, 25 were trained on and 5 tested, with no question.
- **An answer about twins outlives its table.** After "It's a coincidence" for one pair, a table with every row in it twice was split with no new question.
- **Dates that are read as numbers shrink the gap.** With months such as `202512` and a gap of 3, training ended at 202512 and the test began at 202601, "89 steps later". With days such as `20260428.0`, a gap of 7 gave 3 days.
- **Dates such as `26/05/22`, with the year first, are read with the day first,** and that can't be corrected. May was trained on and January tested. The only sign is the span, "from 2001-01-26 to 2028-05-26".
- **Old folds stay in a new download.** Open a download that has folds, name a site, and ask for no folds. The old `split` is renamed, but `fold_1` isn't, and it says `fit` for rows that are now tested.
- **A value with a zero-width space is another value.** With `C` named, rows that look just the same were trained on.

Surprises:

- **A forecast may test very little of the named hospital.** With Z on days 1 to 30, and four other sites on days 1 to 100, none of them new, the test had 1 row of Z and 284 of the others. The page does give Z's count.
- **It may also test too much.** With A on days 1 to 10 and Z on days 11 to 20, naming Z tests 50% of the rows, where dropping some of Z's would give 20%.
- **An edit can move a named date to other rows.** `2026-03-04` named the rows `04/03/2026`. Adding `05/13/2026` changed the guess at the order, so it named `03/04/2026`, and the first rows were trained on, with no notice.
- **Outcomes that differ only in case are one outcome.** With `AA`, `Aa` and `aa`, a test with no `aa` was called balanced.
- **Adding a row to a forecast forgets its gap.** She's asked again, but the field has 7, and not her 30.
- **A cell such as `=1+1` is downloaded as it is,** for a spreadsheet to run.

## 2027-01-09, second review, at d0b8f1c

This looked where the first review didn't, so its findings aren't repeated. All of it was seen on the built page, in Chromium.

### What was tried

- 296 random forecasts, with written dates and times in 11 forms, mixed zones, each unit of gap, paired columns and folds. The gaps, the reasoning's times, the count of shared sites, the chains and the list of rows were checked against a separate model. Each table's answers were also changed and changed back, which gave the same downloads. The model's only complaint was bug 1's reasons.
- 516 random tables of 13 to 3,000 uneven groups, with up to 10 outcomes. Every split that was called balanced was. Three had none found at first, and one at a later draw.
- One large group among thousands of small ones, outcomes with many values, odd column names, quotes in tab-separated text, other encodings, a file cut short, and a phone in dark mode.
- 14 million cells in 28 MB, ten paired columns of 50,000 rows, a chain of 21,000 rows, and typing in a table of 30 MB. Nothing panicked, and no click or key took over 6 s. Inserting text into that table, as a paste does, took up to 20 s on a busy machine.

### Bugs, worst first

Each table ends in `x` and `label`, as above, and the test is 20%.

**1. A forecast throws away nearly all of its training rows, and gives a false reason.**

- *Input:* the columns are `day` and `site`. Site A has a row for each day from 1 to 1,000, and site B for each from 991 to 1,000. `site` will be new. Forecast with a gap of 7.
- *Right:* train on A's days 1 to 984 and test B, which drops 16 rows, and say that it isn't balanced. README.md says that a forecast "passes over a balanced split that would drop many more rows". It also calls it proved that a row is dropped as too late only if it's in the test period.
- *Seen:* "A balanced split is possible", with training on days 1 to 41, and 959 rows dropped. Days 42 to 47 are "inside the gap", and days 48 to 1,000 are "too late to train on", though the page says that the test starts 950 steps after day 41. It warns that 95% are dropped, but never says that they went to meet her share. Five more draws gave the same. Even if the owner wants this split, the reasons are wrong.

**2. With one large group among many small ones, it misses an easy balanced split.**

- *Input:* `author` is `anon` in the first 12,000 rows, and then `A0` to `A27999`, one row each. It will be new, and the model judges new cases.
- *Right:* test 8,000 of the single rows, half of them ill, which is exactly balanced. Checking that is the page's job in SPEC.md, and README.md says that outside a forecast the search finds a balanced split.
- *Seen:* "No balanced split was found", on the first draw and the second. The first tests `anon` alone, which is 30% of the rows and one group.
- *Also:* with 30,000 rows of `anon` and 20,000 single ones, the first draw tests 10%. With 900 and 2,100, draws 21 and 35 test 30%.

**3. Times of 14 digits can't be read, and the table is blamed.**

- *Input:* `when` is `20260301090000`, `20260302090000`, and so on for 30 days. Forecast with a gap of 1.
- *Right:* a split in order of time. README.md allows a time column of digits, and gives no limit on their size.
- *Seen:* "None of its cells can be read", with no hint why, and then "This table can’t be split without a leak". Unix times in microseconds, such as `1751328000000000`, go the same way. Milliseconds work, and so does `202603010900`.

**4. The download gives one column's name to another, without a word.**

- *Input:* the columns are `dose`, `dose` and `dose_2`, with 20 rows such as `a1,b1,c1`.
- *Right:* `dose_2` still has `c1`, since a program finds it by name, or else she's told. The only renaming in README.md is `old_`, which the page and the reasoning announce.
- *Seen:* the download begins `dose,dose_2,dose_2_2`, so `dose_2` has `b1`. Neither the page nor the reasoning says that anything was renamed.

**5. The evidence leaves out blanks that she said are one value.**

- *Input:* `site` is blank in 20 rows, and then `S10` to `S49`, two rows each. It will be new. Choose "Treat blank as one value".
- *Right:* the two counts of what a random split would leak agree, since `site` is the only link.
- *Seen:* the picture says that 20 of 20 test rows would have a relative in training, and the table under it says 85%.

### For the owner to decide

README.md names or implies most of these, but each could hurt a user.

Balance:

- **With more than 12 outcomes, "a fair share of each" can be untrue.** With classes numbered 0 to 19, and five sites that each have four classes of their own, the split was called balanced, though no tested class was trained on. With 20 lettered classes, one was wholly in the test, and seven wholly in training. The verdict and the reasoning say "each outcome", and never mention quartiles or pooling. Only the Evidence tab shows those.
- **One odd cell rules out balance.** A single `<5` among 100 measurements gives "No balanced split is possible", since only one row is “not a number”. Prices such as `$137` and figures such as `45%` are taken for labels, so 100 different ones give that verdict too.

Leaks with no warning:

- **An answer about blanks outlives its column.** After "Keep them, unlinked" for one row with no `device`, making `patient` new brought no question about its 34 blanks. Of those, 27 were trained on and 7 tested.
- **Her own `split` column hides twins.** With the same 50 rows under both `train` and `test`, no twins were found, and 18 of the 20 test rows had a copy in training. She'd have to tick `split` as only naming the rows.
- **Months such as `03.2026` are read as decimals.** Over 2025 and 2026, November 2025 was tested and September 2026 trained on, under the plausible span "from 1.2025 to 12.2026". Days such as `01072025` are put out of order too.
- **Months such as `03/2026` or `Mar-26` aren't offered as the time,** and the page doesn't say so. It picked the measurement `x`, and with the newest rows first, the oldest five months were tested.
