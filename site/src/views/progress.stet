// What the answers so far have linked, while the interview is still going on.
import ../rules/advice { links_of }
import ../rules/census { take_census }
import ../rules/dataset { Dataset }
import ../rules/groups { find_groups }
import ../rules/layout { Tray }
import ../rules/wording { percent }
import ../study
import ./picture { Picture }

pub view Progress(dataset: Dataset) {
  live row_groups = find_groups(dataset.row_count(), links_of(dataset, study.answers))
  live counted = take_census(@row_groups)
  live trays = List.filled(dataset.row_count(), Tray.unsplit)
  live headline = if @counted.largest == 1 {
    "{wording.rows(@counted.row_count)}, none of them linked yet"
  } else {
    "{wording.rows(@counted.row_count)} in {wording.groups(@counted.group_count)}"
  }

  <section class="progress sheet stack">
    <hgroup>
      <h2>{@headline}</h2>
      <p class.warning={@counted.has_giant()} class.muted={not @counted.has_giant()}>
        if @counted.largest == 1 {
          "Each dot is a row. Your answers will draw the related ones together."
        } else {
          "The largest has {wording.rows(@counted.largest)}, or {percent(@counted.largest, @counted.row_count)} of the table. A group goes to one side, whole."
        }
      </p>
    </hgroup>
    <Picture groups={@row_groups} trays={@trays} colors={@trays} label={@headline}/>
  </section>
}
