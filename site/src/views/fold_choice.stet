// Asks how many folds she wants, and says why if that many can't be made.
import ../rules/balance { FoldCount, most_folds }
import ../rules/fold_findings { refusal_note }
import ../study
import ./warning { Warning }

pub view FoldChoice() {
  // The offer's button goes with the refusal, so it can't keep the focus.
  fn accept(count: FoldCount) {
    study.choose_folds(count)
    Window.focus("fold-count")
  }

  <label class="fold-choice">
    <span>"Folds to tune with"</span>
    <select id="fold-count" value={study.fold_count} on.change={study.choose_folds(value)}>
      <option value="">"No folds"</option>
      for count in 2..=most_folds { <option value="{count}">"{count} folds"</option> }
    </select>
  </label>
  if study.folding is :refused(refusal) {
    <Warning note={refusal_note(refusal, study.answers)} class="refusal">
      if refusal.offer is some(count) {
        <p>
          <button class="link" on.click={accept(count)}>"Use {count} folds"</button>
        </p>
      }
    </Warning>
  }
}
