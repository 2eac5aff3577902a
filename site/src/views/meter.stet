// A bar that shows a part of a whole, with its percentage.
import fields
import ../rules/wording { percent }

pub data Ratio { part: Int, whole: Int }
pub Ratio is fields.Fields

pub type Tone = plain | leak | train | test

// `target` marks a percentage that the bar should be near.
pub view Meter(ratio: Ratio, tone: Tone, target: Int? = none) {
  <span class="meter tone-{tone.name}" tabindex="0" data-tip="{ratio.part} of {ratio.whole}">
    <span class="track" aria-hidden="true">
      <span class="fill" style.width="{100.0 * F64(ratio.part) / F64(max(1, ratio.whole))}%"></span>
      if target is some(mark) { <span class="target" style.left="{mark}%"></span> }
    </span>
    <span class="figure">{percent(ratio.part, ratio.whole)}</span>
  </span>
}
