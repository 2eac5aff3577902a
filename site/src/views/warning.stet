// A warning about the split or its folds.
import icons { Icon }
import ../rules/wording { Note }
import ./prose { Prose }

pub view Warning(note: Note, children: view(), ...div) {
  <div class="caution" role="note" ...>
    <Icon name={icons.triangle_alert}/>
    <div>
      <h3>{note.title}</h3>
      <p><Prose text={note.text}/></p>
      children()
    </div>
  </div>
}
