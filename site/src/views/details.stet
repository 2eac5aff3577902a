// The tabs under the picture.
import widgets/tabs
import ../rules/advice { Advice }
import ../rules/dataset { Dataset }
import ../rules/reasoning { reasoning }
import ../study
import ./checks { Checks }
import ./prose { Prose }
import ./rows { Assignments }

table Section | title: Str {
  evidence    | "Evidence"
  reasoning   | "Reasoning"
  rows        | "Row assignments"
}

pub view Details(dataset: Dataset, advice: Advice) {
  var shown = Section.evidence

  <div class="details sheet">
    <tabs.Tabs
      id="details"
      aria-label="Details"
      items={Section.all}
      selected={@shown}
      on.select={@shown = value}
    >
      view label(section) { {section.title} }
    </tabs.Tabs>
    <tabs.Panel id="details">
      match @shown {
        :evidence => <Checks dataset={dataset} advice={advice}/>
        :reasoning => <Reasoning dataset={dataset} advice={advice}/>
        :rows => <Assignments dataset={dataset} split={advice.split} folds={study.folding.folds()}/>
      }
    </tabs.Panel>
  </div>
}

view Reasoning(dataset: Dataset, advice: Advice) {
  <ol class="reasoning">
    for note in reasoning(dataset, study.answers, advice, study.folding) {
      <li><h3>{note.title}</h3><p><Prose text={note.text}/></p></li>
    }
  </ol>
}
