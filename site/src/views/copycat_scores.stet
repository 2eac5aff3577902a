// Shows how a model that only copies would score on a random split, and on this one.
import ../rules/advice { Advice }
import ../rules/copycat { Copycat, Score, guessing_score }
import ../rules/split { Fate }
import ../rules/wording { rows }
import ./meter { Meter, Ratio, Tone }

pub view CopycatScores(model: Copycat, advice: Advice, shuffled: [Fate]) {
  live on_random = model.score(shuffled, advice.goal.strata)
  live on_advised = model.score(advice.split.fates, advice.goal.strata)
  live could_leak =
    not advice.split.facts.links.is_empty() or advice.split.facts.forecast is not none
  live by_guessing = guessing_score(advice.split.fates, advice.goal.strata)

  <section class="copycat">
    <h3>"How good would a copycat look?"</h3>
    <p class="muted">
      "This model learns nothing. It copies the {if advice.goal.strata.merging is :bands { "outcome’s quartile" } else { "outcome" }} from the most similar training row, and never sees the columns that link rows. Here’s how often it’s right."
    </p>
    <dl>
      <ScoreLine
        title="On a random split"
        score={@on_random}
        tone={if @could_leak { :leak } else { :plain }}
      />
      <ScoreLine title="On this split" score={@on_advised} tone={:train}/>
      <ScoreLine title="Just guessing, on this split" score={@by_guessing} tone={:plain}/>
    </dl>
    <small class="muted">
      "These are rough, from {rows(@on_random.tried)} of one test and {rows(@on_advised.tried)} of the other. Guessing gives the commonest outcome every time."
    </small>
  </section>
}

view ScoreLine(title: Str, score: Score, tone: Tone) {
  <dt>{title}</dt>
  <dd><Meter ratio={Ratio { part: score.right, whole: score.tried }} tone={tone}/></dd>
}
