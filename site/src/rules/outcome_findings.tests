import random
import ./advice { advise }
import ./answers { Timing }
import ./balance { Share }
import ./exports { reasoning_markdown }
import ./folding { make_folds }
import ./reasoning { reasoning }

type Kinds = Int where 2 <= it <= 60

// Whether the text gives the number of these labels, and names the first ten and no others.
fn tells_of(labels: [Text], side: Str, text: Str) -> Bool {
  if labels.is_empty() { return text.contains("No label is only in {side}.") }
  (_, some(rest)) = text.cut_text(
    "{labels.size.with_noun("label is", "labels are")} only in {side}"
  ) else return false
  (sentence, _) = rest.cut('.')
  shown = labels[..min(10, labels.size)]
  sentence.split_text("“").list().size == shown.size + 1
    and shown.all(label => sentence.contains("“{label}”"))
}

test "whatever the verdict, it says what was balanced, and which pooled labels are on one side" (
  kinds: Kinds,
  are_numbers: Bool,
  is_forecast: Bool,
  share: Share,
  seed: Int,
) {
  set_time_limit(120s)
  var rng = random.new(seed)
  labels = List.filled_by(60, _ => "{if are_numbers { "" } else { "k" }}{rng.below(kinds)}")
  lines = List.filled_by(60, row => "S{rng.below(6)},{row},{labels[row]}")
  dataset = Dataset.read("site,day,label\n{lines.join("\n")}")
  var answers = Answers { purpose: :new_cases, outcome: :column(2) }
  answers.novelty[0] = :new
  if is_forecast {
    answers.purpose = :forecast
    answers.timing = Timing { column: 1, dating: none, gap: 0, unit: :steps }
  }

  advice = advise(dataset, answers, share)
  folding = make_folds(advice.split, advice.goal, 2)
  reasons = reasoning(dataset, answers, advice, folding).map(note => note.text).join(" ")
  markdown = reasoning_markdown("t", dataset, answers, advice, folding)
  (verdict, _) = markdown.cut_text("## What the test stands in for")

  all = Set.of(labels).keys()
  are_many = all.size > 12
  expect ["each outcome", "each `label`"].any(words => markdown.lower_ascii().contains(words))
    == (1 < all.size <= 12)

  fates = List.filled_by(60, row => (labels[row], advice.split.fates[row]))
  only_tested = all.filter(it => fates.has((it, :test)) and not fates.has((it, :train)))
  only_trained = all.filter(it => fates.has((it, :train)) and not fates.has((it, :test)))
  warns = are_many and not are_numbers and only_tested.size + only_trained.size > 0
  for text in [verdict, reasons] {
    expect text.contains("were pooled") == (are_many and not are_numbers)
    expect text.contains("those bands") == (are_many and are_numbers)
    expect text.contains("only in") == warns
    if warns {
      expect tells_of(only_tested, "the test", text) and tells_of(only_trained, "training", text)
    }
  }
}
