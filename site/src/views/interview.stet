// The list of questions. One is open, those she has answered can be reopened, and the rest wait.
import icons { Icon }
import ../rules/dataset { Dataset }
import ../rules/interview { Question, questions }
import ../rules/prompts { Prompt, prompt, summary }
import ../study
import ./answer_fields { AnswerFields }
import ./prose { Prose }

pub view Interview(dataset: Dataset) {
  live raised = questions(dataset, study.answers)

  <ol class="interview" aria-label="Interview">
    for at, question in @raised key question {
      words = prompt(question, dataset, study.answers)
      answer = summary(question, dataset, study.answers)

      if study.open_question == question {
        <li class="open sheet">
          <p class="eyebrow">"Question {at + 1} of {@raised.size}"</p>
          <h2 tabindex="-1" autofocus><Prose text={words.title}/></h2>
          <p class="muted"><Prose text={words.detail}/></p>
          <AnswerFields question={question} dataset={dataset}/>
          if answer is not none {
            <button class="link" on.click={study.reopen(none)}>"Leave it as it was"</button>
          }
        </li>
      } else if answer is some(text) {
        <li><Answered question={question} words={words} answer={text}/></li>
      } else {
        <li class="waiting">
          <Icon name={icons.circle_dashed}/><span><Prose text={words.topic}/></span>
        </li>
      }
    }
  </ol>
}

view Answered(question: Question, words: Prompt, answer: Str) {
  <button
    class="answered plain"
    aria-label="Change {words.topic.replace("`", "")}"
    aria-description={answer.replace("`", "")}
    on.click={if event.click_count < 2 { study.reopen(question) }}
  >
    <Icon name={icons.circle_check}/>
    <span class="topic"><Prose text={words.topic}/></span>
    <span class="answer"><Prose text={answer}/></span>
    <Icon name={icons.pencil} class="pencil"/>
  </button>
}
