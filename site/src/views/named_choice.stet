// Lets her name a value whose rows go to the test, and says what became of them.
import widgets/combobox
import ../rules/dataset { Dataset }
import ../rules/interview { suspects }
import ../rules/named { Named, suggestions }
import ../rules/named_findings { describe_named, explain_refusal }
import ../study
import ./prose { Prose }

pub view NamedChoice(dataset: Dataset) {
  var column: Size = study.answers.named?.column
    else (study.answers.linking_columns(dataset) + suspects(dataset, study.answers)).first()
    else 0
  var typed: Text = study.answers.named?.written(dataset) else ""
  var refusal: Text? = none

  live offered = suggestions(dataset, study.answers, @column, @typed)

  fn enter(text: Str) {
    @typed = text
    @refusal = none
  }

  fn submit() {
    found = Named.find(dataset, study.answers, @column, @typed)
    @refusal = if found is none { explain_refusal(dataset, @column, @typed) } else { none }
    if found is not none { study.name_for_test(found) }
  }

  // The button goes with the choice, so it can't keep the focus.
  fn clear() {
    study.name_for_test(none)
    enter("")
    Window.focus("named-column")
  }

  <form class="named-choice" aria-label="Name a value for the test" on.submit={submit()}>
    <div class="fields">
      <label>
        "Column to test by"
        <select
          id="named-column"
          aria-label="Column to test by"
          value={edit @column}
          on.change={@refusal = none}
        >
          for at, it in dataset.columns key at { <option value="{at}">{it.name}</option> }
        </select>
      </label>
      <label>
        "Value to test"
        <span>
          <combobox.Combobox
            aria-label="Value to test"
            aria-invalid={@refusal is not none}
            text={@typed}
            options={@offered}
            on.input={enter(value)}
            on.pick={enter(value)}
          >
            view row(option) { {option} }
          </combobox.Combobox>
        </span>
      </label>
      <button>"Put it in the test"</button>
    </div>
    if @refusal is some(text) { <p class="danger" role="alert"><Prose text={text}/></p> }
    if study.answers.named is some(named) {
      <p>
        <span class="named" role="status">
          if study.usable_advice is some(advice) {
            <Prose text={describe_named(named, dataset, advice.split)}/>
          } else {
            <Prose text="{named.phrase(dataset)} is named for the test."/>
          }
        </span>
        " "
        <button type="button" class="link" on.click={clear()}>"Clear the choice"</button>
      </p>
    }
  </form>
}
