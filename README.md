# Splitting data without leaks

A model can look excellent simply because its test rows are near twins of its training rows. This page interviews you about how your model will be used, and advises a training and test split that keeps related rows on one side.

Paste a table, open a CSV file, or pick one of three made-up studies. The page asks what the model is for, and whether each column that repeats, such as site, device or date, will be new in real use. It also asks whether two such columns name the same things, and which columns only name or number the rows, so that they don't hide twins. The rows gather into groups as you answer. You then get:

- a verdict on whether a balanced split is possible, and what's in the way if it isn't
- a warning if one group swallows nearly everything, with how many usable rows are outside it, the links that cause it, and the chain between any two rows
- what a random split would have leaked, and how it would have flattered a model that only copies
- a test that has the hospital, or any other value, that you name for it
- from 2 to 10 folds to tune with, if you ask for them, as free of leaks as the test
- each row's assignment and the reasoning, to read or download

It runs wholly in the browser, and sends and stores nothing, so a reload starts over. It's written in Stet, whose pages are experimental. It has only been tried in Chromium.

    stet run --watch    # serves it at http://127.0.0.1:8080
    stet prove          # proves the claims
    stet test           # runs the tests, some of which need Chromium
    stet release        # writes the site to site/dist

## The rules that it keeps

1. Rows that are linked, directly or through a chain, within a column or across two that name the same things, never land on opposite sides.
2. Every row is assigned once, or listed as dropped with a reason.
3. In a forecast, every training row precedes every test row by at least the stated gap.
4. Only your answers link rows, and no advice comes while one is missing. An answer about twins or blanks is never used for others than you were asked about.
5. The download's `split` is always this page's split.
6. In every fold, linked rows are never on opposite sides, and in a forecast every fitted row precedes every validated row by the gap.
7. No test or dropped row takes part in a fold, and asking for folds never changes the split.
8. For new cases, every training row is validated exactly once.
9. No row with the value that you name for the test is ever trained on, going by your order of day and month.
10. With nothing named, being able to name a value changes no split, fold or download.
11. In a forecast, a usable row that precedes the first tested row by the gap is trained on, unless it's linked to a tested row or has the named value.

A search proposes the test groups and the cutoff, and isn't trusted. Only `Split`, in site/src/rules/split.stet, gives rows their sides, and it keeps the rules whatever is proposed. `Fold`, in fold.stet, does the same for each fold. Nor does the verdict take the search's word that something is impossible.

### What's proved

These hold for every table as the page reads it, and every set of answers. The reading is only tested: its rows and cells, which are blank or ragged, which spellings are one value, which rows are twins, and what time a cell stands for. So a date that's misread can still leak. The proofs are about the advice that's given, and don't say that working it out never panics.

A *group* is a set of rows that links join, directly or through a chain. A row is *usable* unless it has the wrong number of cells, no outcome, a blank that you said to drop, or no readable time in a forecast.

**The questions**

- The interview ends exactly when you've answered all that the split depends on. That includes every column in which a value repeats, apart from the time and the outcome, and each two such columns that will be new, or may be, and share a value. It also includes which columns only name or number the rows, and any blanks, twins or gap.
- It doesn't end while a column that links rows has a blank, or two rows are twins, that aren't among those recorded with your answer. Recording them, and following them through an edit, is only tested.
- Blanks don't count as a repeated or shared value. A column that isn't asked about links no rows.

**The split**

- Linked rows are never on opposite sides, even if the chain between them runs through dropped rows.
- Two rows are linked if they have the same value in a column that will be new, or may be, or across two such columns that you said name the same things. Identical cells always count as the same value. Blanks link rows if you treat blank as one value, and twins are linked if you keep them together.
- Nothing else links rows, and no group is larger than those links force it to be.
- Every row is trained on, tested or dropped, and only one of those. A row that isn't usable is always dropped. Outside a forecast, no other row is.
- A forecast's test period starts at the first row that's tested, and the gap is counted from there. A usable row that precedes it by the gap is trained on, unless its group has a tested row or it has the value that you named.
- A row is dropped as ragged, blank, undated or inside the gap only if it is. It's dropped as too early only if it's before the test period, and either its group has a tested row or it has the value that you named. It's dropped as too late only if it's in that period, and its group has no tested row.
- In a forecast, every training row's time is before every test row's, by at least the gap. A gap in minutes, hours, days or weeks is converted exactly, and reading a time always ends without a panic.
- The assignments behind the list and the download give each row its own side. Every dropped row has a reason, and no other has. Two rows have the same group number exactly when they're in one group.

**The verdict**

If you name a value, "split" here means one that keeps to your choice.

- It's "A balanced split is possible" exactly when the split that you're given is balanced. Each usable row counts under one outcome, band or pool, but which one is only tested.
- It's "No balanced split is possible" only if no split that keeps the groups whole is balanced. Any other verdict on an unbalanced split leaves that open, and in a forecast the search can miss a balanced one.
- It's "This table can't be split without a leak" or "No split is possible" exactly when no split could have a row on each side. With any other verdict, yours has a row on each side.
- The table is only blamed if clearing or changing your choice wouldn't help.
- The warning about one group comes exactly when there are at least two usable rows, and one group holds 80% or more of them. Its figures and ways out, and that it's shown, are only tested.

**The value that you name**

- None of the rows that were found for it is trained on, or is in a fold. Each usable one is tested, unless it's before a forecast's test period. Any split that you're given tests at least one, and the count of those that are tested is exact.
- A blank can't be named. Outside a column of dates, or of months that you forecast by, the rows that are found are just those with the value that you typed, and a value that no row has is refused.
- In a column of dates, the cells that are written the way you typed the value are found. In a forecast's time column, so is every cell of that day, going by your order of day and month. That no others are found there is only tested, and so is matching another way of writing a day in any other column.
- Finding the value again after a change of table is only tested. So is how the page writes it.

**The folds**

- Any folds that you're given are as many as you asked for, and are made from the split that you're given. That they're given whenever they can be is only tested.
- In each fold, every training row has one role, and no test or dropped row has any. At least one row is fitted, and one validated.
- No fold fits one row and validates another of the same group. In a forecast, every fitted row's time is before every validated row's, by at least the gap.
- For new cases, every training row is validated in exactly one fold, and fitted in all the others.
- A fold's counts of rows and of each outcome are exact. For new cases, it's judged unbalanced exactly when those counts break the rule. That the warning is then shown is only tested.
- The cells behind the download's fold columns name each row's own role, and are empty if it has none.

Two promises are only tested: that asking for folds never changes the split (rule 7), and that with nothing named, all is as it was before you could name a value (rule 10).

### What's checked on every call

- That the search put rows on both sides, with a named row in the test, if any split could. If it hadn't, the page would panic rather than call the table unsplittable. That it always does is only tested.
- That each fold has a row on both sides. A forecast's folds are refused if one hasn't. For new cases the page would panic, and that it never has to is only tested.

### What's only tested

- Reading the text: its rows and cells, dates and numbers, which cells are blank, and which different spellings are one value. Generated tables have to be read row for row, and generated dates and times as Stet's own library reads their standard form. Generated months in digits have to give the same forecast as their standard form.
- That a row which has gained or lost a cell is ragged, and that rows joined by stray quotes are pointed out.
- That dropped rows have no say in the other rows' outcomes, and that a number's bands are in order.
- Which rows are twins, which is compared with a plain model of the rule below on small tables, with the first ticks and with any others, and that a line of empty cells never changes it for the other rows.
- Which columns get a question of their own, that the advice waits for the last answer, and that the controls record your answers.
- That you're asked again about twins or blanks just when there are new ones, which is compared with a plain model over generated edits and answers.
- That outside a forecast the search finds a balanced split, and that with up to 12 groups the page always says whether there is one. Both are compared with a search of every choice on small tables.
- That new cases get folds whenever there are enough groups, and that with up to 10 groups the folds are balanced whenever they can be, and then as even as can be. That's compared with a search of every choice, on small tables.
- A forecast's periods, which rows and groups each fold uses, when the folds are refused, and the number that's offered. All are compared with a plain model of the rules below.
- That outside a forecast the search finds a balanced split that keeps to your choice, that with up to 12 other groups the page always says whether there is one, and that your choice is only blamed for there being no split if the table had one without it. All are compared with a search of every choice on small tables.
- How far back a forecast's test reaches for named rows, that the verdict and the reasoning name your value, the refusals and suggestions, and when your choice survives or is cleared.
- That the same draw gives the same folds, and their groups, times, warnings and picture.
- That the download ends in any folds and then the page's three columns, and how yours are renamed.
- That a row which is dropped as too late is linked to a row that's trained on.
- That the verdict and the reasoning say when labels are pooled or numbers put in bands, and which labels are on just one side.
- The reasons and figures under the verdict, the other warnings, the chains, the comparison with a random split, and everything that's drawn or written to a download.
- That odd tables and random clicks cause no panic.

## What it decides for you

- **Same values.** Case, a trailing `.0`, spaces at either end, and the number or kind of spaces between words don't make a new value. Nor do leading zeros in a cell of digits alone, with or without that `.0`, so `007` is `7`. But `1.1` and `1.10` differ, as do `7.00` and `7`, and `A07` and `A7`. In a column of dates, the same day is the same value. Whether the day or the month comes first is a guess, which you can only correct for a forecast's times.
- **Two columns that name the same things**, such as `sender` and `receiver`, link a row with a value in one to every row with that value in the other. Blanks match across them only if you treat blank as one value. Each pair goes by its own answer, which only counts while both columns will be new, or may be, and share a value that isn't blank. Across two columns of dates, cells match if they're the same day or are written the same, since each column has its own guess at the order of day and month.
- **Twins** match in every column, apart from those that you tick as only naming or numbering the rows, which are set aside however few are left. Rows that are merely similar, or differ only in their outcome, are linked only by what they share. A row with nothing but a name is the twin only of its own copies, and a row of blanks is no row's twin. The reasoning names the columns that were set aside, or says that every column was compared. An edit of the rows keeps your ticks.
- **Which columns are ticked at first** is a guess, by one rule. Leave out its blank cells, and count rows that match in every column as one row. Some cells must be left, and they must all differ. Then:
  - A column of words qualifies if more than half of those cells have no space inside.
  - A column of numbers qualifies if its name has the word `id`, `index`, `row`, `no` or `number`, or if those cells are whole numbers, in digits alone, that run in any order without a gap.
  - A column of dates never does, nor do the months that you forecast by.

  The rule has limits, and each hides twins unless you correct the ticks. A name that two different rows share makes its column an ordinary one. So does a gap in a run of numbers, unless the column has one of those names. And a narrow table, in which fewer than three columns would be left, starts with no ticks. The model that only copies is never shown a ticked column, nor one that qualifies in a narrow table.
- **Blanks** are empty cells, `NA`, `N/A`, `#N/A`, `NaN`, `null` and `?`. A row with no outcome or the wrong number of cells is always dropped. Spare empty cells at its end count too, unless 80% or more of the rows have the same number of them. An empty line isn't a row, and nor is a line of empty cells above the column names.
- **Asking again.** If an edit, other ticks or another answer brings twins or blanks that your last answer wasn't about, you're asked that question again before any advice. If it brings none, your answer is kept. Through an edit, a row is known by its cells, wherever it has moved to, or else by being in the same place with just one cell changed. Any other row counts as new.
- **Quotes** around a cell may hold line breaks, as in any CSV file, so two ditto marks or stray quotes can make several rows into one. The page warns of a row most of whose lines would be whole rows, but still reads it as one.
- **Balanced** means that the test's share of the rows that are kept is within 5 points of the one you asked for, and within 10 for each outcome, rounded outward to whole rows, with some of each on both sides. Each outcome must also have at least half of the asked share in the test, rounded down to whole rows, which only matters to a test of under 20%. A number with more than 12 values in the usable rows is balanced by quartile, or in as few as two bands if many rows tie, and the rarest of more than 12 labels are pooled. It's then the bands, or the pool and the 11 commonest labels, that are balanced, and the verdict and the reasoning say so. With pooled labels, both also count those that are only in the test and those that are only in training, and name up to ten of each. "No balanced split is possible" is only said when it's certain. Otherwise the page says that none was found.
- **Numbers** may have a decimal point or a decimal comma. One such as `1,200` is read as its column's other cells suggest, or else with a point for decimals. A time column of numbers can only have digits, a minus and a decimal point.
- **Nearly everything** is 80% or more of the usable rows, when there are at least two. A row is usable unless it's dropped for the wrong number of cells, no outcome, a blank or no readable time, so one that a forecast drops for the gap or for its period still counts. The warning and each way out that it offers count those same rows, and only the groups that have one. Dropped rows still link others together. During the interview, the picture's caption warns by the same rule, going by the answers so far. Its own figures, like those of the groups in the reasoning, are for the whole table.
- **Time.** The gap runs from the last training row to the first test row, which is strictly later even if the gap is 0. A time with no zone is taken as UTC, one whose offset is past 23:59 can't be read, and times are read to a millionth. A year of two digits is from 1969 to 2068. The test period starts at the first row that's tested. A group with rows in both periods keeps only those of its own side, and which side that is goes by your share and balance, as well as by the rows that are lost.
- **Months in digits.** A time column holds months if every cell with a digit in it is written like `202603`, `03.2026`, `03/2026` or `3/2026`, with a year from 1900 to 2100. Each is read as `2026-03` is, as the first of that month. In any other column, such digits are just numbers or codes. Eight digits, such as `20260428`, are a date with or without a trailing `.0`. For plain numbers the gap is in steps, and its question says that they aren't read as dates.
- **The download** always ends in the page's own `split`, `split_group` and `drop_reason`. A column of yours with exactly such a name gets `old_` in front, as often as it takes to be free, and the page and the reasoning say so. Your cells are left as they are, for a program to read.

## Naming what's tested

Beside the split, you can choose any one column and type one of its values, such as the hospital that your protocol tests on. It starts with nothing named, and you can clear it.

- **The value** matches as values within a column do, so ` c ` is `C`, and in a column of dates it stands for its whole day. In a forecast's time column, a date goes by the order of day and month that you gave. The field suggests the column's values as you type. The page, its suggestions and the reasoning write a value as your table does, less any time of day. A blank, or a value that no row has, is refused beside the field, and changes nothing.
- **Its rows** go to the test, with the rest of their groups, and never to training or a fold. One may still be dropped, with its reason. A dropped row doesn't take its group to the test. The rest of the test is filled as usual, aiming at your share and at balance.
- **In a forecast,** the test period starts early enough to have at least one of its rows, and all that are in that period are tested. It also reaches back for any more that it can take in without losing a row that could be trained on, even if that makes the test too large. Earlier ones are dropped, as inside the gap or as too early to test.
- **The verdict** speaks of the splits that keep to your choice. If yours isn't balanced, it's the closest that was found, and the verdict names your value.
- **There's no split** if your choice leaves nothing to train on, or none of its rows can be tested. The page says why, and lets you clear it or name another. If the table couldn't be split anyway, it says that instead.
- **With a split,** the page and the reasoning name the column and the value, and say how many of its rows are tested. The download has the same columns. The random split that's shown for comparison ignores your choice, as it does your links.
- **The choice survives** another draw and a change of answers. It survives a change of table if a column of exactly that name still has the value. A date stays with the rows that are written that way, even if the order of day and month changes. If none is left, it only moves to a cell that can be no other day, so from `03/04/2026` to `2026-03-04` but not back. Otherwise it's cleared, and the page tells you. An example or a reload clears it without a word.

## Folds

Beside any split you can choose no folds, or N from 2 to 10. It starts at none. The choice survives a change of answers or of your table, and only an example or a reload clears it. The same table, answers and draw always give the same folds, and another draw may give others even if the split stays.

Folds are made of the training rows alone, in the split's own groups. In each fold, each of those rows is `fit`, `validate` or `unused`, and at least one is fitted and one validated.

- **For new cases,** each group is validated in exactly one fold, and fitted in the rest. A fold is balanced by the test's rule, with exactly one in N as the share, counting only the training rows and the outcomes that they have. A number's bands and the pool of rare labels are the split's own. With up to 10 training groups every choice is tried, so all the folds are balanced whenever they can be. With more, a search may miss that. You're warned of each fold that isn't balanced.
- **As even as the groups allow** means the least squared distance of the folds' shares from one in N, where the share of all rows weighs three times as much as the outcomes' shares do on average. Having every fold balanced comes before that. If that can't be had, no fold is made lopsided to balance the others.
- **In a forecast,** the folds roll forward. With the n training rows in order of time, numbered from 0, fold k's period starts at the time of row k × n ÷ (N + 1), rounded down. It ends just before the next one starts, and the last runs to the end of training. A fold validates the rows of its period, and fits those that are before its start by at least the gap, and strictly before it if the gap is 0. The rest are unused. These folds aren't judged for balance.
- **A group with rows of both kinds** goes to one side of that fold, and its rows of the other kind are unused. One in N of such groups, rounded up, is validated, unless that leaves nothing to fit. Those that were validated in the fewest earlier folds go first, and the draw breaks ties.
- **On the page,** the folds are drawn one above another, with each one's rows, groups, outcomes and times, and they're in the row assignments and the reasoning. You're warned if either side of a fold lacks an outcome that training has.
- **If N folds can't be made,** because new cases have fewer than N training groups or a forecast's fold would have an empty side, there are none. The page and the reasoning say why, and offer the largest smaller number that works, if any does. The split can still be downloaded.
- **The download** gains `fold_1` to `fold_N`, just before the page's three columns. They're empty for a test or dropped row. When it has folds, any column of yours named `fold_1` to `fold_10` gets `old_` as your `split` would, whatever N is.

## Its limits

- **A column in which nothing repeats** isn't asked about, so it links no rows, even if another column has its values. If each `receiver` appears once, Ann writing to Bob can be trained on while Bob writing to Cy is tested.
- **Nor is one in which only blanks repeat,** so rows whose `site` is `NA` go unlinked if every other site has one row. `NA` can't be a real value, such as North America.
- **A forecast** passes over a balanced split that would drop many more rows, or would drop named rows just to be smaller, and may then say that none was found. But testing a group costs its earlier rows, so a forecast for new sites can drop up to about two thirds of the rows, where a far smaller test would have dropped few.
- **A range** such as `2026-03-05 09:00-10:00` has a day, but no readable time, since its end looks like a zone. A minus only starts a zone after seconds, or if it's at most 12 hours and is written as in `T09:00-05:00` or `09:00 -0500`. So a real zone that's written like a range, as in `2026-03-05 09:00-05:00`, can't be read.
- **Some dates are still misread.** `01072025` is taken for a plain number, and `26/05/22` for a date with its year last, so either can put a forecast's rows out of order. Months such as `3.2026` or `202603.0` are plain numbers too. Check the span that the question about the gap shows.
- **Work can be lost without a question.** A reload or an example discards the table and the answers, and adding or renaming a column clears the answers.
- **The download isn't made safe for spreadsheets,** which would run a cell that starts with `=`. Marking such cells would change them for programs.
- **Size.** A table can have 50,000 rows, and a file 30 MB. The picture draws up to 600 rows, a fold's strip has up to 60 steps of time, the lists show up to 40 columns, and the model that only copies looks at up to 16.

## The code

site/src/rules has the rules and the wording, with no vars or views. The path through it is `dataset`, `interview`, `advice`, `links`, `groups`, `plan`, `split` and `verdict`, which asks `obstacle` and `blocker` what's impossible. `named` finds the value that you name, and `asked` keeps track of the twins and blanks that you were asked about. Folds go from `folding`, by `dealing` for new cases or `rolling` for a forecast, to `fold`. site/src/study.stet has the state, and site/src/views the views.

It uses Stet's look, data_table, uploads, icons, combobox, dialog, tabs, toasts and tooltips. Of the parts that might have fitted, it leaves out two. code_view's `CodeField` is for editing code, where a plain textarea is enough to paste into. The dots' row numbers are SVG titles and not tooltips, since a dot can't take the focus, and picking one opens a dialog.
