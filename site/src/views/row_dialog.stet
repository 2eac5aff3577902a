// One row up close: where it went, and the chain that links it to any other.
import icons { Icon }
import widgets/dialog
import ../rules/chain { Hop, Trails }
import ../rules/chain_findings { describe_hop }
import ../rules/dataset { Dataset }
import ../rules/split { Split }
import ../study
import ./prose { Prose }
import ./side { Side }

pub view RowDialog(row: Size, dataset: Dataset, split: Split, shows_sides: Bool) {
  live trails = Trails(row, split.facts.links)

  <dialog.Dialog aria-label="Row {row + 1}" class="row-dialog" on.close={study.inspect(none)}>
    <header>
      <h2>"Row {row + 1}"</h2>
      if shows_sides { <Side fate={split.fates[row]} dataset={dataset}/> }
      <button class="ghost icon end" aria-label="Close" on.click={study.inspect(none)}>
        <Icon name={icons.x}/>
      </button>
    </header>
    <dl class="cells">
      for column in dataset.columns key column.name {
        <div><dt>{column.name}</dt><dd>{column.cells[row]}</dd></div>
      }
    </dl>
    if @trails.size() == 0 {
      <p class="kin">"It isn’t linked to any other row."</p>
    } else {
      <p class="kin">
        "It’s in a group with {@trails.size().with_noun("other row", "other rows")}."
      </p>
      <Tracer row={row} trails={@trails} dataset={dataset}/>
    }
  </dialog.Dialog>
}

view Tracer(row: Size, trails: Trails, dataset: Dataset) {
  var number: Int? = trails.farthest().map(farthest => farthest + 1)

  <label class="tracer">
    "Trace its chain to row" <input inputmode="numeric" value={edit @number}/>
  </label>
  <div class="trace" aria-live="polite">
    if @number is some(typed) and 1 <= typed <= dataset.row_count() {
      match trails.to(Size(typed - 1)) {
        none => <p>"No chain of links joins rows {row + 1} and {typed}."</p>
        some([]) => <p>"That’s this row."</p>
        some(hops) => <Chain start={row} hops={hops} dataset={dataset}/>
      }
    } else {
      <p>"Give a row’s number, from 1 to {dataset.row_count()}."</p>
    }
  </div>
}

view Chain(start: Size, hops: [Hop], dataset: Dataset) {
  <ol class="chain">
    <li><strong>"Row {start + 1}"</strong></li>
    for hop in hops {
      <li><strong>"Row {hop.row + 1}"</strong> " " <Prose text={describe_hop(hop, dataset)}/></li>
    }
  </ol>
}
