// The first screen, where she pastes a table, opens one or picks an example.
import icons { Icon }
import uploads
import ../rules/examples { Example }
import ../study
import ./lesson { Lesson }

const pasted_name = "Pasted table"
const max_file_bytes = 30_000_000

const placeholder = """
  patient,site,date,reading,outcome
  P01,Leeds,2026-03-01,4.2,well
  P01,Leeds,2026-03-08,4.3,well
  P02,York,2026-03-02,7.9,ill
  …
  """

pub view Start() {
  <main class="start">
    <header>
      <p class="eyebrow">"Splitting data without leaks"</p>
      <h1>"Is your model good, or has it already seen the test?"</h1>
      <p class="lead">
        "A model can look excellent simply because its test rows are near twins of its training rows. "
        "Paste your table and say how the model will be used. You’ll get a split that keeps related rows on one side, and the reasons for it."
      </p>
    </header>
    <Lesson/>
    <PasteForm/>
    <section class="examples" aria-labelledby="examples-title">
      <h2 id="examples-title" class="eyebrow">"Or try a made-up study"</h2>
      for example in Example.all {
        <button class="option" aria-label={example.title} on.click={study.open_example(example)}>
          <strong>{example.title}</strong>
          <small>{example.lesson}</small>
        </button>
      }
    </section>
  </main>
}

view PasteForm() {
  var text: Text = study.source?.text else ""
  var problem: Text? = none

  fn open(name: Str, contents: Str) {
    study.open(name, contents) catch found { @problem = found.message() }
  }

  action open_file(file: File) {
    restart if running

    if Files.size(file) > max_file_bytes {
      @problem = "That file is over {max_file_bytes / 1_000_000} MB, which is this page’s limit."
    } else if await Files.read_text(file) is some(contents) {
      open(Files.name(file), contents)
    } else {
      @problem =
        "That file isn’t UTF-8 text. Save it as “CSV UTF-8”, or copy its cells and paste them."
    }
  }

  fn submit() {
    name = if study.source is some(source) and source.text == @text {
      source.name
    } else {
      pasted_name
    }

    open(copy name, @text)
  }

  <uploads.DropZone
    class="paste sheet"
    on.files={if value.first() is some(file) { open_file(file) }}
  >
    <form on.submit={submit()}>
      <label>
        "Your table, with column names in the first row"
        <textarea
          placeholder={placeholder}
          spellcheck="false"
          wrap="off"
          value={edit @text}
          on.input={@problem = none}
        ></textarea>
      </label>
      if @problem is some(message) { <p class="alert danger" role="alert">{message}</p> }
      <div class="row">
        <button class="primary">"Start the interview"<Icon name={icons.arrow_right}/></button>
        <uploads.FileButton
          accept=".csv,.tsv,.txt"
          multiple={false}
          on.files={if value.first() is some(file) { open_file(file) }}
        >
          "Open a CSV file"
        </uploads.FileButton>
        if study.source is not none {
          <button type="button" class="ghost" on.click={study.set_editing(false)}>"Cancel"</button>
        }
        <small class="end muted">"Your data never leaves this tab."</small>
      </div>
    </form>
  </uploads.DropZone>
}
