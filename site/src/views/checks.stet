// The evidence: what a random split would leak, and how each outcome is shared out.
import fields
import extra/data_table
import ../rules/advice { Advice }
import ../rules/audit { Check, checks, random_fates }
import ../rules/balance { Sides, add_up, outcome_tolerance, size_tolerance }
import ../rules/copycat { Copycat }
import ../rules/dataset { Dataset }
import ../rules/outcome_findings { explain_balance }
import ../rules/sides { outcome_sides }
import ../rules/split { Fate }
import ../rules/wording { name, pair_names }
import ../study
import ./copycat_scores { CopycatScores }
import ./meter { Meter, Ratio }
import ./prose { Prose }

pub view Checks(dataset: Dataset, advice: Advice) {
  live shuffled = random_fates(advice)
  live model = Copycat.of(dataset, study.answers)

  <div class="checks">
    if @model is some(found) and advice.goal.strata.labels.size > 1 {
      <CopycatScores model={found} advice={advice} shuffled={@shuffled}/>
    }
    <Leaks dataset={dataset} advice={advice} shuffled={@shuffled}/>
    <Balance advice={advice}/>
  </div>
}

data LeakLine { subject: Text, is_leak: Bool, random: Ratio, advised: Ratio }
LeakLine is fields.Fields

fn leak_line(found: Check, dataset: Dataset, advice: Advice, shuffled: [Fate]) -> LeakLine {
  subject: Text = match found.subject {
    :time => "Test rows that don’t follow all training by the gap"
    :column(column) => "Test rows that share their {name(dataset, column)} with a training row"
    :pair(pair) => "Test rows whose {pair_names(dataset, pair, last_word: "or")} is in a training row, in either column"
    :twins => "Test rows that have a twin in training"
  }

  LeakLine {
    subject,
    is_leak: found.is_leak,
    random: among_test_rows(found.count(shuffled, dataset, advice), shuffled),
    advised: among_test_rows(found.count(advice.split.fates, dataset, advice), advice.split.fates),
  }
}

fn among_test_rows(count: Int, fates: [Fate]) -> Ratio {
  Ratio { part: count, whole: fates.count(fate => fate is :test) }
}

pub fn drawn_column(field: Str, label: Str, numeric: Bool = false) -> data_table.Column {
  data_table.column(field, label, numeric: numeric, cell_class: "wrap", has_data: false)
}

view Leaks(dataset: Dataset, advice: Advice, shuffled: [Fate]) {
  live lines = checks(dataset, study.answers).map(it => leak_line(it, dataset, advice, shuffled))
  live columns = [
    drawn_column("subject", "What’s counted"),
    drawn_column("random", "Random split"),
    drawn_column("advised", "This split"),
  ]
  live table = data_table.table(@lines, line => line.subject, @columns)

  <section class="leaks">
    <h3>"What a random split would leak"</h3>
    <data_table.Table
      table={@table}
      label="Leaks"
      empty="Nothing that repeats here looks like a source of leaks."
    >
      view cell(line, field) {
        tone = if line.is_leak { meter.Tone.leak } else { meter.Tone.plain }

        match field {
          "random" => <Meter ratio={line.random} tone={tone}/>
          "advised" => <Meter ratio={line.advised} tone={tone}/>
          else => <span>
            <Prose text={line.subject}/>
            if not line.is_leak { <small class="muted">" (as in real use)"</small> }
          </span>
        }
      }
    </data_table.Table>
  </section>
}

data BalanceLine { position: Int, label: Text, train: Int, test: Int, is_fair: Bool }
BalanceLine is fields.Fields

fn balance_lines(advice: Advice) -> List<BalanceLine> {
  outcomes = outcome_sides(advice.split, advice.goal.strata)
  var labeled = List<(Text, Sides, Int)>()
  if outcomes.size > 1 {
    for at, sides in outcomes {
      labeled.push((advice.goal.strata.labels[at], sides, outcome_tolerance))
    }
  }

  labeled.push(("All rows kept", add_up(outcomes), size_tolerance))
  List.filled_by(labeled.size, position => {
    (label, sides, tolerance) = labeled[position]
    is_fair = sides.is_within(advice.goal.share, tolerance)
    BalanceLine { position, label, train: sides.train, test: sides.test, is_fair }
  })
}

view Balance(advice: Advice) {
  live columns = [
    drawn_column(
      "label",
      if advice.goal.strata.merging is :bands { "Outcome, by quartile" } else { "Outcome" },
    ),
    drawn_column("train", "Training", numeric: true),
    drawn_column("test", "Test", numeric: true),
    drawn_column("share", "Share in test"),
  ]
  live lines = balance_lines(advice)
  live table = data_table.table(@lines, line => "{line.position}", @columns)

  <section class="balance">
    <h3>"How it’s balanced"</h3>
    <data_table.Table table={@table} label="Balance">
      view cell(line, field) {
        match field {
          "train" => "{line.train.with_commas()}"
          "test" => "{line.test.with_commas()}"
          "share" => <Meter
            ratio={Ratio { part: line.test, whole: line.train + line.test }}
            tone={:test}
            target={advice.goal.share}
          />
          else => <span>
            {line.label} if not line.is_fair { " " <span class="badge warning">"unbalanced"</span> }
          </span>
        }
      }
    </data_table.Table>
    <small class="muted">{explain_balance(advice.goal)}</small>
  </section>
}
