// Where a row went, with its color, and the reason if it was dropped.
import ../rules/dataset { Dataset }
import ../rules/drop_findings { explain_reason }
import ../rules/layout { tray_of }
import ../rules/split { Fate }

pub view Side(fate: Fate, dataset: Dataset) {
  <span class="fate">
    <span class="swatch {tray_of(fate).name}"></span>
    {fate.side()}
    if fate is :dropped(reason) {
      <small class="muted">": {explain_reason(reason, dataset)}"</small>
    }
  </span>
}
