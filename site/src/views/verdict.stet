// The verdict on balance, and the warnings that go with it.
import icons { Icon }
import ../rules/advice { Advice }
import ../rules/cautions { cautions }
import ../rules/dataset { Dataset }
import ../rules/giant_findings { Giant, describe_way_out, giant_warning, name_cause }
import ../rules/interview { question_about }
import ../rules/verdict_findings { verdict_note }
import ../study { Source }
import ./fold_choice { FoldChoice }
import ./named_choice { NamedChoice }
import ./prose { Prose }
import ./takeaway { Takeaway }
import ./warning { Warning }

pub view Verdict(source: Source, advice: Advice) {
  live note = verdict_note(source.dataset, study.answers, advice)
  live giant = giant_warning(source.dataset, study.answers, advice.split)
  live is_balanced = advice.verdict is :balanced
  live has_split = advice.verdict is not :no_split(_)

  <section class="verdict sheet" class.balanced={@is_balanced}>
    <header>
      <Icon name={if @is_balanced { icons.circle_check_big } else { icons.scale }} class="mark"/>
      <hgroup>
        <h2 tabindex="-1" autofocus={study.open_question is none}>{@note.title}</h2>
        <p><Prose text={@note.text}/></p>
      </hgroup>
    </header>
    if @giant is some(found) { <GiantWarning giant={found} dataset={source.dataset}/> }
    if @has_split {
      for caution in cautions(advice, study.folding) { <Warning note={caution}/> }
    }
    if @has_split or study.answers.named is not none { <NamedChoice dataset={source.dataset}/> }
    if @has_split {
      <FoldChoice/>
      <Takeaway source={source} advice={advice}/>
    }
  </section>
}

view GiantWarning(giant: Giant, dataset: Dataset) {
  <Warning note={giant.note} class="giant">
    <p>
      <button class="link" on.click={study.inspect(giant.first_row)}>
        "Trace a chain through it"
      </button>
    </p>
    for way in giant.ways_out key way.cause {
      <p class="way-out">
        <Prose text={describe_way_out(way, dataset)}/>
        " "
        <button
          class="link"
          on.click={study.reopen(question_about(way.cause, dataset, study.answers))}
        >
          "Revisit {name_cause(way.cause, dataset).replace("`", "")}"
        </button>
      </p>
    }
    if not giant.ways_out.is_empty() {
      <p>
        "Only change an answer if the new one is true. Otherwise what’s needed is more data, from separate sources."
      </p>
    }
  </Warning>
}
