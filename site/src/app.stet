// An interview about how a model will be used, which ends in a split of its data without leaks.
import icons { Icon }
import widgets/toasts
import widgets/tooltips
import ./study
import ./views/details { Details }
import ./views/folds { Folds }
import ./views/interview { Interview }
import ./views/overview { Overview }
import ./views/prose { Prose }
import ./views/row_dialog { RowDialog }
import ./views/rows { Preview }
import ./views/start { Start }
import ./views/verdict { Verdict }

view Page() {
  if study.source is some(source) and not study.is_editing {
    <TopBar source={source}/>
    <main class="workspace">
      <div class="asking" class.finished={study.open_question is none}>
        <Preface source={source}/>
        <Interview dataset={source.dataset}/>
      </div>
      <Findings source={source}/>
    </main>
  } else {
    <Start/>
  }
  <toasts.ToastList/>
  <tooltips.Tooltips/>
}

view Findings(source: study.Source) {
  <div class="findings">
    if study.lost_choice is some(value) {
      <p class="alert warning lost-choice" role="alert">
        <span>
          <Prose text="Nothing is named for the test any more, since this table has no row with {value}."/>
        </span>
      </p>
    }
    if study.advice is some(advice) { <Verdict source={source} advice={advice}/> }
    if study.usable_advice is some(advice) and study.folding is :made(folds) {
      <Folds folds={folds} advice={advice}/>
    }
    <Overview dataset={source.dataset} advice={study.usable_advice}/>
    if study.usable_advice is some(advice) {
      <Details dataset={source.dataset} advice={advice}/>
    } else {
      <Preview dataset={source.dataset}/>
    }
  </div>
  if study.advice is some(advice) and study.inspected_row is some(row) {
    <RowDialog
      row={row}
      dataset={source.dataset}
      split={advice.split}
      shows_sides={study.usable_advice is not none}
    />
  }
}

view TopBar(source: study.Source) {
  rows = source.dataset.row_count().with_noun("row", "rows")

  <header class="top-bar">
    <img src="/icon.svg" alt="" width="28" height="28"/>
    <h1>"Splitting data without leaks"</h1>
    <p class="source">
      <strong>{source.name}</strong>
      " · {rows} · {source.dataset.columns.size} columns"
    </p>
    <button on.click={study.set_editing(true)}><Icon name={icons.table}/>"Change table"</button>
  </header>
}

view Preface(source: study.Source) {
  if source.story is some(story) {
    <p class="story"><strong>"In this study: "</strong>{story}</p>
  }
  if source.dataset.may_lack_header() {
    <p class="alert warning" role="note">
      "The first row was taken for the column names, but it looks like data. If it is, change the table and put a row of names above it."
    </p>
  }
  if source.dataset.run_together.first() is some(row) {
    others = source.dataset.run_together.size - 1

    <p class="alert warning" role="note">
      "Row {row + 1} looks like several rows that quotation marks have run together. "
      if others > 0 {
        "So {if others == 1 { "does" } else { "do" }} {others.with_noun("other", "others")}. "
      }
      "All that’s between two such marks is read as one cell. If they’re ditto marks or strays, change the table and take them out."
    </p>
  }
}
