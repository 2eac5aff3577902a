// The buttons that take the advice away, or ask for another draw.
import browser
import icons { Icon }
import widgets/toasts
import ../rules/advice { Advice }
import ../rules/exports { file_stem, reasoning_markdown, split_csv }
import ../rules/header { describe_renames }
import ../study { Source }
import ./prose { Prose }

pub view Takeaway(source: Source, advice: Advice) {
  fn download_rows() {
    text = split_csv(source.dataset, advice.split, study.folding.folds())
    Files.download(File([text], "{file_stem(source.name)}-split.csv"))
  }

  fn download_reasoning() {
    text = reasoning_markdown(source.name, source.dataset, study.answers, advice, study.folding)
    Files.download(File([text], "{file_stem(source.name)}-reasoning.md"))
  }

  fn draw_again() {
    (before, roles_before) = (copy advice.split.fates, study.folding.folds().map(it => it.roles))
    study.draw_again()
    if study.advice?.split.fates != before { return }
    if study.folding.folds().map(it => it.roles) == roles_before {
      toasts.show("That draw gave the same split. There may be no other as good.")
    } else {
      toasts.show("That draw gave the same split, but the folds have changed.")
    }
  }

  <div class="row">
    <button class="primary" on.click={download_rows()}>
      <Icon name={icons.download}/>"Download the split"
    </button>
    <button on.click={download_reasoning()}>
      <Icon name={icons.file_text}/>"Download the reasoning"
    </button>
    <button class="ghost" on.click={draw_again()}><Icon name={icons.dices}/>"Draw again"</button>
  </div>
  if describe_renames(source.dataset, study.folding.folds().size) is some(text) {
    <p class="renames muted" role="note"><Prose text={text}/></p>
  }
}
