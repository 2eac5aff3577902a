# Splitting data without leaks

A model can look excellent simply because its test rows are near twins of its training rows. This page is for a researcher who has a table and is about to train a model on it. It asks how the model will be used, and advises a training and test split that keeps related rows on one side.

You get each row's assignment, the reasoning behind it, and a verdict on whether a balanced split is possible. The page shows what a random split would have leaked, and warns you if one group of related rows swallows nearly everything. It can also put a site that you name in the test, and make folds to tune with. It runs wholly in your browser, and sends and stores nothing.

## Getting a split

The page is written in Stet, whose pages are experimental, and it has only been tried in Chromium. Run `stet run --watch` in this folder, and open http://127.0.0.1:8080.

Paste this table, in which each of five patients was seen more than once, and press **Start the interview**.

```csv
patient,weight,diagnosis
Ann,61.2,ill
Ann,61.5,well
Bob,84.0,ill
Bob,83.1,well
Cy,70.4,ill
Cy,70.9,well
Di,55.3,ill
Di,55.8,well
Ed,92.6,ill
Ed,91.7,well
Ed,91.9,
```

The model will diagnose patients whom it has never met, so give these answers:

1. It asks “How will the model be used?” Press **To judge new cases**.
2. It asks “Which column will it predict?” Leave `diagnosis` chosen, and press **Continue**.
3. It asks “In real use, will the patient be one that the model has never met?” Press **Yes, a new one**.
4. It asks “Which columns only name or number the rows?” Tick none, and press **Look for twins**.
5. It asks “How much should be held back for the test?” Leave it at 20%, and press **Split the rows**.

The page gives this verdict, and warns that “The test rests on just 1 group”, since the table is so small.

> A balanced split is possible
>
> It tests on 20% of the rows that it keeps, and on a fair share of each diagnosis.

Press **Download the split**, and you get your table with three more columns. The test has Ed alone, and his row with no diagnosis is dropped.

```csv
patient,weight,diagnosis,split,split_group,drop_reason
Ann,61.2,ill,train,1,
Ann,61.5,well,train,1,
Bob,84.0,ill,train,2,
Bob,83.1,well,train,2,
Cy,70.4,ill,train,3,
Cy,70.9,well,train,3,
Di,55.3,ill,train,4,
Di,55.8,well,train,4,
Ed,92.6,ill,test,5,
Ed,91.7,well,test,5,
Ed,91.9,,dropped,5,no outcome
```

You can also open a CSV file of your own, or try one of the three made-up studies on the first screen.

## What's proved, and what's only tested

The proofs hold for every set of answers, and for every table as the page has read it. They don't say that the page never panics.

**These things are proved:**

- The split and the folds don't leak through a link or across a forecast's gap, and no row is dropped without a reason. Those are rules 1 to 4 below.
- The interview ends exactly when all that the split depends on is answered, and rows are linked just as those answers say.
- No row that was found for a value that you name is trained on, and any split tests at least one.
- Folds are made of the training rows alone, and for new cases each of those is validated exactly once.
- The verdict calls your split balanced exactly when it is. It only says that no split, or no balanced one, is possible when that's so, and only blames the table if clearing or changing the value that you named wouldn't help.
- The warning about one group is raised exactly when one holds nearly everything.
- Each row's side, group and role in a fold are the ones that are passed to the download. The counts of tested named rows and of each fold's rows are exact, and so is the judgment of a fold's balance.

**Two things are checked on every call.** The page would panic if the search left a side empty, or tested no named row, when some split could do better. It would also panic if a fold for new cases had an empty side. That neither happens is only tested.

**Everything else is only tested,** much of it against a plain model or a search of every choice on small tables:

- Reading the table is only tested, so a date that's misread can still leak. That covers its cells, blanks, same values, twins, times, bands and pools.
- Finding a named value is proved for cells that are spelled as you typed it, and for every cell of that day in a forecast's time column. The rest of matching dates is only tested, and so is following a value, twins or blanks through an edit.
- The search is only tested, so the page may miss a balanced split. So is the choice of folds, and when they're refused.
- It's only tested that the advice waits for your last answer, that asking for folds never changes the split, and that a row which is dropped as too late is linked to a training row.
- The controls, the explanations and their figures, the pictures and the text of the downloads are only tested.

## The rules

Two rows are *linked* if they have the same value in a column that will be new in real use, or may be. They're also linked across two such columns that you say name the same things, by blanks that you treat as one value, and as twins that you keep together. A *group* is a set of rows that links join, directly or through a chain, even one that runs through dropped rows. A row is *usable* unless it has the wrong number of cells, no outcome, a blank that you said to drop, or no readable time in a forecast.

1. No group has rows on both sides of the split, or of any fold.
2. Every row is assigned once, or is listed as dropped with a reason. A row that isn't usable is always dropped, and outside a forecast no other is.
3. In a forecast, every training row precedes every test row by at least the gap, and the same goes for each fold's fitted and validated rows.
4. In a forecast, a usable row that precedes the first tested row by the gap is trained on, unless it's linked to a tested row or has the value that you named.
5. Only your answers link rows, and no advice comes while one is missing. An answer about twins or blanks is never used for others than you were asked about.
6. No row with the value that you name for the test is ever trained on.
7. No test or dropped row takes part in a fold, and asking for folds never changes the split. For new cases, every training row is validated in exactly one fold, and fitted in the rest.
8. The download's `split` is always this page's split.

## The finer points

### Reading the table

- **Same values.** Case, a trailing `.0`, spaces at either end, and the number or kind of spaces between words don't make a new value. Nor do leading zeros in a cell of digits alone, with or without that `.0`, so `007` is `7`. But `1.1` and `1.10` differ, as do `7.00` and `7`, and `A07` and `A7`. In a column of dates, the same day is the same value.
- **Blanks** are empty cells, `NA`, `N/A`, `#N/A`, `NaN`, `null` and `?`. They don't count as a value that repeats or is shared.
- **Rows.** Spare empty cells at a row's end give it the wrong number of cells, unless 80% or more of the rows have the same number of them. An empty line isn't a row, and nor is a line of empty cells above the column names.
- **Quotes** around a cell may hold line breaks, so two ditto marks or stray quotes can make several rows into one. The page warns of a row most of whose lines would be whole rows, but still reads it as one.
- **Numbers** may have a decimal point or a decimal comma. One such as `1,200` is read as its column's other cells suggest, or else with a point for decimals. A time column of numbers can only have digits, a minus and a decimal point, and its gap is in steps.
- **Dates.** Whether the day or the month comes first is a guess, which you can only correct for a forecast's times. A year of two digits is from 1969 to 2068. Eight digits, such as `20260428`, are a date with or without a trailing `.0`. A time with no zone is taken as UTC, one whose offset is past 23:59 can't be read, and times are read to a millionth.
- **Months in digits.** A time column holds months if every cell with a digit in it is written like `202603`, `03.2026`, `03/2026` or `3/2026`, with a year from 1900 to 2100. Each is read as the first of that month. In any other column, such digits are just numbers or codes.

### The questions

- **Columns.** You're asked about every column in which a value repeats, apart from the time and the outcome.
- **Two columns that name the same things,** such as `sender` and `receiver`, link a row with a value in one to every row with that value in the other. Each pair has its own question, whose answer only counts while both columns will be new, or may be, and share a value. Blanks match across them only if you treat blank as one value. Dates match if they're the same day or are written the same.
- **Twins** match in every column, apart from those that you tick as only naming or numbering the rows, however few are left. Rows that are merely similar, or differ only in their outcome, aren't twins. A row with nothing but a name is the twin only of its own copies, and a row of blanks is no row's twin. The reasoning names the columns that were set aside, and an edit of the rows keeps your ticks.
- **The first ticks** are a guess. Leaving out blanks, and counting rows that match in every column as one, a column has to have some cells, and they must all differ. A column of words then qualifies if more than half of those cells have no space inside. A column of numbers qualifies if its name has the word `id`, `index`, `row`, `no` or `number`, or if those cells are whole numbers, in digits alone, that run in any order without a gap. Dates never qualify, nor do the months that you forecast by. A narrow table, in which fewer than three columns would be left, starts with no ticks.
- **Asking again.** If an edit, other ticks or another answer brings twins or blanks that your last answer wasn't about, you're asked that question again. Otherwise your answer is kept. Through an edit, a row is known by its cells, wherever it has moved to, or else by being in the same place with just one cell changed. Any other row counts as new.

### The split

- **Balanced** means that the test's share of the rows that are kept is within 5 points of the one you asked for, and within 10 for each outcome, rounded outward to whole rows, with some of each on both sides. Each outcome also needs at least half of the asked share in the test, rounded down. Outside a forecast, with up to 12 groups to choose among, the page always says whether a balanced split is possible. Otherwise it may only say that none was found.
- **Many outcomes.** A number with more than 12 values in the usable rows is balanced by quartile, or in as few as two bands if many rows tie. Of more than 12 labels, all but the 11 commonest are pooled. The verdict and the reasoning say so, and with a pool they count the labels that are on just one side, and name up to ten for each side.
- **Nearly everything** is 80% or more of the usable rows, when there are at least two. The warning, and each way out that it offers, counts those rows and the groups that have one. The picture's caption warns by the same rule during the interview, but its own figures, like those of the groups in the reasoning, are for the whole table.
- **A forecast's test period** starts at the first row that's tested, which is strictly later than training even if the gap is 0. A group with rows in both periods keeps only those of its own side. Which side that is goes by your share and balance, and by the rows that are lost.
- **The random split** that's shown for comparison ignores your links and any value that you name. The model that only copies is never shown a column that's ticked, nor one that only lacks its first tick because the table is narrow.
- **The download** leaves your cells as they are, and always ends in `split`, `split_group` and `drop_reason`. A column of yours with exactly such a name gets `old_` in front, as often as it takes to be free, and the page and the reasoning say so.

### Naming what's tested

Beside the split, you can choose a column and type one of its values, such as the hospital that your protocol tests on. Nothing is named at first.

- **The value** matches as values within a column do, and a date stands for its whole day, going by your order of day and month in a forecast's time column. The page suggests and writes a value as your table does, less any time of day. A blank, or a value that no row has, is refused and changes nothing.
- **Its rows** go to the test with the rest of their groups, though one may still be dropped, and then it doesn't take its group along. The rest of the test is filled as usual. The page and the reasoning say how many of its rows are tested, and the verdict speaks only of splits that keep to your choice.
- **In a forecast,** the test period starts early enough to have at least one of its rows, and all that are in that period are tested. It also reaches back for any more that it can take in without losing a row that could be trained on, even if that makes the test too large. Earlier ones are dropped.
- **There's no split** if your choice leaves nothing to train on, or none of its rows can be tested. The page says why, unless the table couldn't be split anyway.
- **The choice survives** another draw, a change of answers, and a change of table if a column of exactly that name still has the value. A date stays with the rows that are written that way, even if the order of day and month changes. If none is left, it only moves to a cell that can be no other day, so from `03/04/2026` to `2026-03-04` but not back. Otherwise it's cleared, and the page tells you. An example or a reload clears it without a word.

### Folds

Beside any split you can choose N folds, from 2 to 10. There are none at first, and only an example or a reload clears your choice. In each fold, each training row is `fit`, `validate` or `unused`, and at least one is fitted and one validated. The same table, answers and draw always give the same split and folds, and another draw may give other folds even if the split stays.

- **For new cases,** a fold is balanced by the test's rule, with exactly one in N as the share, counting only the training rows and the outcomes, bands or pool that they have. With up to 10 training groups every choice is tried, and with more a search may miss the best. Having every fold balanced comes first. After that comes the least squared distance of the folds' shares from one in N, where the share of all rows weighs three times as much as the outcomes' shares do on average.
- **In a forecast,** the folds roll forward, and aren't judged for balance. With the n training rows in order of time, numbered from 0, fold k's period starts at the time of row k × n ÷ (N + 1), rounded down. It ends just before the next one starts, or at the end of training. A fold validates the rows of its period, and fits those that are a whole gap before its start.
- **A group with rows of both kinds** goes to one side of that fold, and its other rows are unused. One in N of such groups, rounded up, is validated, unless that leaves nothing to fit. Those that were validated in the fewest earlier folds go first, and the draw breaks ties.
- **The page** draws each fold and lists what it holds. It warns of one that isn't balanced, or that lacks on either side an outcome that training has.
- **If N folds can't be made,** because new cases have fewer than N training groups or a forecast's fold would have an empty side, there are none. The page says why, and offers the largest smaller number that works. The split can still be downloaded.
- **The download** gains `fold_1` to `fold_N` before its last three columns, and they're empty for a test or dropped row. Any column of yours named `fold_1` to `fold_10` then gets `old_`, whatever N is.

## Its limits

**Some links and twins go unnoticed.**

- A column in which nothing repeats isn't asked about, so it links no rows, even if another column has its values, as a `receiver` may have a `sender`'s. Add a column that names what such rows share.
- Nor is a column in which only blanks repeat, and `NA` can't be a real value. Write a name, such as `unknown` or `North America`, in those cells.
- A column that tells copies apart hides them as twins, unless it's ticked as only naming the rows. The first ticks miss your own `split` column, a name that two different rows share, and an index with gaps, so tick those yourself.
- A zero-width space makes another value, though it looks the same. Take such characters out first.

**Some times are misread, or can't be read.** Check the column and the span that the question about the gap shows, and rewrite such times like `2026-03-05 09:00:00`.

- `01072025`, `3.2026` and `202603.0` are taken for plain numbers, and `26/05/22` for a date with its year last, so a forecast's rows can be out of order.
- `Mar-26` and `2026-03-05 09:00:00 EST` aren't taken for dates. Such a column isn't offered as the time, so a measurement may be chosen in its place, and rows of the same day aren't linked.
- Numbers over four trillion, such as `20260301090000` or a Unix time in microseconds, can't be read. Every row is then dropped, and the verdict blames the table.
- A range such as `2026-03-05 09:00-10:00` has a day but no readable time, and so has a zone that's written like one. A minus only starts a zone after seconds, or if it's at most 12 hours and is written as in `T09:00-05:00` or `09:00 -0500`.

**The split isn't always the best one.**

- The search can miss a balanced split when one large group is among thousands of small ones. Press “Draw again”, perhaps several times.
- A forecast tries only some starts for its test, so it can miss a balanced split even if that drops nothing. It also passes over one that would drop many more rows. Try a share that's a little larger or smaller.
- A forecast for new sites can drop up to about two thirds of the rows, since testing a group costs its earlier rows. A smaller share may drop fewer.
- A forecast's test may have just one row of the value that you name, or be far too large. Check the counts, and take out of the table any rows that you don't want tested.
- Outcomes that differ only in case, such as `AA` and `Aa`, are balanced as one. Give them different names.
- One odd cell, such as `<5` among measurements, can rule out balance, and so can figures such as `$137` or `45%`, which are taken for labels. Write the outcome as plain numbers.

**The download can surprise you.**

- A doubled column is renamed without a word, and may take another's name, so `dose,dose,dose_2` becomes `dose,dose_2,dose_2_2`. Give each column its own name first.
- Fold columns from an earlier download stay under their names if you ask for no folds, and may say `fit` of rows that are now tested. Delete them first.
- It isn't made safe for spreadsheets, which would run a cell that starts with `=`. Read it with a program, or import it as text.

**The page has some rough edges.**

- A reload or an example discards the table and the answers without asking, and adding or renaming a column clears the answers. Download what you need first.
- A change to the time column, such as a new row, asks for the gap again and offers 7 in place of yours. Type yours again.
- The field for a named value can say “No matches” once you've typed the whole value. Submit it anyway.
- The table of a random split's leaks leaves out blanks that you treat as one value. Go by the count above the picture of that split.
- A table can have 50,000 rows, and a file 30 MB. The picture draws up to 600 rows, a fold's strip has up to 60 steps of time, the lists show up to 40 columns, and the model that only copies looks at up to 16.

## The code

`stet prove` proves the claims, `stet test` runs the tests, some of which need Chromium, and `stet release` writes the site to site/dist.

site/src/study.stet has the state, and site/src/views has the views. site/src/rules has the rest, with no vars or views:

| Job | Modules |
|-|-|
| Reading the table | `dataset`, `column`, `times`, `amounts` |
| Asking the questions | `interview`, `prompts`, `guesses`, `pairs` |
| Keeping the answers | `answers`, `row_answers` for blanks and twins, `named`, and `edits` for a change of table |
| Going from answers to groups | `advice`, `links`, `groups`, `facts`, `strata` |
| Making the split | `plan` and `search` propose one, and `split` gives the rows their sides |
| Judging it | `verdict`, `balance`, and `obstacle` and `blocker` for what's impossible |
| Making the folds | `folding`, by `dealing` or `rolling`, and `fold` gives the rows their roles |
| Showing the evidence | `audit`, `copycat`, `census`, `chain`, and `layout`, `timeline` and `strips` for the pictures |
| Putting it into words | `reasoning`, `cautions`, `wording`, and a `_findings` module for each subject |
| Writing the downloads | `exports`, `header` |

The searches aren't trusted. `Split` and `Fold` keep the rules whatever is proposed, and the verdict doesn't take a search's word that something is impossible.

The page uses Stet's look, data_table, uploads, icons, combobox, dialog, tabs, toasts and tooltips. It leaves out two parts that might have fitted. code_view's `CodeField` is for editing code, and a plain textarea is enough to paste into. The dots' row numbers are SVG titles and not tooltips, since a dot can't take the focus, and picking one opens a dialog.
