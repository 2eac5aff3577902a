// The controls that answer each question.
import ../rules/answers { Novelty, Outcome }
import ../rules/balance { Share }
import ../rules/column { Column }
import ../rules/dataset { Dataset }
import ../rules/guesses { likely_names, likely_outcome, time_columns }
import ../rules/interview { Question, other_columns }
import ../rules/pairs { Pair }
import ../rules/prompts { Option, blanks_option, novelty_option }
import ../rules/row_answers { Blanks }
import ../rules/wording
import ../study
import ./submit { Submit }
import ./timing_form { TimingForm }

pub view AnswerFields(question: Question, dataset: Dataset) {
  match question {
    :purpose => <PurposeChoices has_time={not time_columns(dataset).is_empty()}/>
    :timing => <TimingForm dataset={dataset}/>
    :outcome => <OutcomeForm dataset={dataset}/>
    :column(at) => <NoveltyChoices at={at} column={dataset.columns[at]}/>
    :other_columns => <OtherColumnsForm dataset={dataset}/>
    :pair(pair) => <PairChoices pair={pair}/>
    :blanks => <BlanksChoices dataset={dataset}/>
    :set_aside => <SetAsideForm dataset={dataset}/>
    :twins => <TwinsChoices dataset={dataset}/>
    :share => <ShareForm row_count={dataset.row_count()}/>
  }
}

// The second click of a double click is ignored, since by then it's over the next question.
view Choice(option: Option, is_chosen: Bool, on.choose, ...button) {
  <button
    class="option"
    aria-label={option.label}
    aria-description={option.meaning}
    aria-pressed={is_chosen}
    on.click={if event.click_count < 2 { on.choose() }}
    ...
  >
    <strong>{option.label}</strong>
    <small>{option.meaning}</small>
  </button>
}

view PurposeChoices(has_time: Bool) {
  forecast_meaning = if has_time {
    "It learns from the past to predict what comes later."
  } else {
    "This needs a column of dates or numbers, to put the rows in order."
  }

  <Choice
    option={Option {
      label: "To judge new cases",
      meaning: "It labels or scores rows like these, and their order doesn’t matter.",
    }}
    is_chosen={study.answers.purpose == :new_cases}
    on.choose={study.answer(it => it.purpose = :new_cases)}
  />
  <Choice
    option={Option { label: "To forecast", meaning: forecast_meaning }}
    disabled={not has_time}
    is_chosen={study.answers.purpose == :forecast}
    on.choose={study.answer(it => it.purpose = :forecast)}
  />
}

view OutcomeForm(dataset: Dataset) {
  var chosen: Size? = if study.answers.outcome == :nothing {
    none
  } else if study.answers.outcome_column() is some(column) {
    column
  } else {
    likely_outcome(dataset, study.answers)
  }

  fn submit() {
    outcome: Outcome = if @chosen is some(column) { :column(column) } else { :nothing }
    study.answer(it => it.outcome = outcome)
  }

  <form on.submit={submit()}>
    <select aria-label="Outcome" value={edit @chosen}>
      for at, column in dataset.columns key at {
        if not study.answers.is_time_column(at) { <option value="{at}">{column.name}</option> }
      }
      <option value="">"It isn’t in this table"</option>
    </select>
    if @chosen is some(at) { <CommonValues column={dataset.columns[at]}/> }
    <Submit>"Continue"</Submit>
  </form>
}

view CommonValues(column: Column) {
  shown = column.commonest(4)

  <ul class="values" aria-label="Commonest values">
    for value in shown key value.first_row {
      <li>{column.label(value)} <small>" ×{value.row_count.with_commas()}"</small></li>
    }
    if column.values.size > shown.size {
      <li class="more">"and {(column.values.size - shown.size).with_commas()} more"</li>
    }
  </ul>
}

view NoveltyChoices(at: Size, column: Column) {
  <CommonValues column={column}/>
  for novelty in Novelty.all {
    <Choice
      option={novelty_option(novelty)}
      is_chosen={study.answers.novelty.get(at) == novelty}
      on.choose={study.answer(it => it.novelty[at] = novelty)}
    />
  }
}

view OtherColumnsForm(dataset: Dataset) {
  live columns = other_columns(dataset, study.answers)
  var is_new = List.filled_by(dataset.columns.size, at => study.answers.links_by(Size(at)))

  fn submit() {
    chosen = @columns.map(at => (at, if @is_new[at] { Novelty.new } else { Novelty.familiar }))
    study.answer(it => for (at, novelty) in chosen { it.novelty[at] = novelty })
  }

  <form on.submit={submit()}>
    <div class="ticks">
      for at in @columns {
        column = dataset.columns[at]

        <label>
          <input type="checkbox" aria-label={column.name} checked={edit @is_new[at]}/>
          <span>
            <code>{column.name}</code> <small class="muted">
              " {column.values.size.with_noun("value", "values")}"
            </small>
          </span>
        </label>
      }
    </div>
    <Submit>
      if @columns.any(at => @is_new[at]) { "Continue" } else { "None of these" }
    </Submit>
  </form>
}

view PairChoices(pair: Pair) {
  <Choice
    option={Option {
      label: "Yes, the same things",
      meaning: "A row with a value in one stays with every row that has it in the other.",
    }}
    is_chosen={study.answers.name_the_same.get(pair) == true}
    on.choose={study.answer(it => it.name_the_same[pair] = true)}
  />
  <Choice
    option={Option {
      label: "No, different things",
      meaning: "They only happen to be written the same way.",
    }}
    is_chosen={study.answers.name_the_same.get(pair) == false}
    on.choose={study.answer(it => it.name_the_same[pair] = false)}
  />
}

view BlanksChoices(dataset: Dataset) {
  live chosen = study.answers.blanks_in(dataset)

  for blanks in Blanks.all {
    <Choice
      option={blanks_option(blanks)}
      is_chosen={@chosen == blanks}
      on.choose={study.answer(it => it.answer_blanks(blanks, dataset))}
    />
  }
}

view SetAsideForm(dataset: Dataset) {
  live at_first = likely_names(dataset, study.answers)
  var is_ticked = List.filled_by(dataset.columns.size, at => @at_first.has(Size(at)))

  <form on.submit={study.set_aside(dataset.columns_where((at, _) => @is_ticked[at]))}>
    <div class="ticks">
      for at, column in dataset.columns key at {
        cells = column.first_cells(3).join(" · ")

        <label>
          <input type="checkbox" aria-label={column.name} checked={edit @is_ticked[at]}/>
          <span class="sampled">
            <code>{column.name}</code>
            <small class="muted">
              if cells.is_empty() { "all blank" } else { {cells} }
            </small>
          </span>
        </label>
      }
    </div>
    <Submit>"Look for twins"</Submit>
  </form>
}

view TwinsChoices(dataset: Dataset) {
  live are_linked = study.answers.links_twins_in(dataset)

  <Choice
    option={Option {
      label: "Keep them together",
      meaning: "They could be the same thing, entered twice.",
    }}
    is_chosen={@are_linked == true}
    on.choose={study.answer(it => it.answer_twins(true, dataset))}
  />
  <Choice
    option={Option {
      label: "It’s a coincidence",
      meaning: "They’re separate cases that happen to match.",
    }}
    is_chosen={@are_linked == false}
    on.choose={study.answer(it => it.answer_twins(false, dataset))}
  />
}

view ShareForm(row_count: Size) {
  var share: Share = study.answers.share else 20

  fn submit() {
    chosen = @share
    study.answer(it => it.share = chosen)
  }

  <form on.submit={submit()}>
    <p class="share">
      <strong>"{@share}%"</strong> " of {wording.rows(row_count)}, less any that are dropped"
    </p>
    <input type="range" aria-label="Test share" min="10" max="50" step="5" value={edit @share}/>
    <Submit>"Split the rows"</Submit>
  </form>
}
