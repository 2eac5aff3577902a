// The table's rows: first as she pasted them, and then with where each one went.
import fields
import extra/data_table { DataTable }
import ../rules/dataset { Dataset }
import ../rules/exports { assignments }
import ../rules/fold { Fold }
import ../rules/split { Split }
import ../study
import ./fold_chart { FoldRole }
import ./side { Side }

const most_columns = 40

// `text` has all of the cells, for the search to read.
data Line {
  number: Int,
  cells: List<Text>,
  text: Text = "",
  side: Text = "",
  group: Int = 0,
  reason: Text = "",
}

Line is fields.Fields

pub view Preview(dataset: Dataset) {
  live lines = List.filled_by(dataset.row_count(), row => Line {
    number: row + 1,
    cells: dataset.row(Size(row)),
  })

  live columns = [data_table.column("number", "Row", sortable: false)] + cell_columns(dataset)
  live table = data_table.table(@lines, line => "{line.number}", @columns)

  <section class="sheet rows" aria-label="Your table">
    <data_table.Table table={@table} label="Your table" cards={false} style.max-height="15rem">
      view cell(line, field) { {cell_text(line, field) else "{line.number}"} }
    </data_table.Table>
    <data_table.Footer table={@table}/>
    <WidthNote dataset={dataset}/>
  </section>
}

pub view Assignments(dataset: Dataset, split: Split, folds: [Fold]) {
  live lines = assigned_lines(dataset, split)
  live columns = [
    data_table.column("number", "Row", also_shows: ["text"]),
    data_table.column("side", "Side", filter: true, also_shows: ["reason"]),
    data_table.column("group", "Group", searchable: false),
  ]
    + fold_columns(folds.size)
    + cell_columns(dataset)
  live table = data_table.table(@lines, line => "{line.number}", @columns)

  <div class="rows">
    <DataTable
      table={@table}
      label="Row assignments"
      cards={false}
      class="pin-first"
      style.max-height="30rem"
    >
      view cell(line, field) {
        match field {
          "number" => <button
            class="link"
            aria-label="Open row {line.number}"
            on.click={study.inspect(Size(line.number - 1))}
          >
            "{line.number}"
          </button>
          "side" => <Side fate={split.fates[line.number - 1]} dataset={dataset}/>
          _ if fold_at(field) is some(at) => {
            if folds.get(at)?.roles[line.number - 1] is some(role) { <FoldRole role={role}/> }
          }
          else => "{cell_text(line, field) else "{line.group}"}"
        }
      }
    </DataTable>
    <WidthNote dataset={dataset}/>
  </div>
}

view WidthNote(dataset: Dataset) {
  if dataset.columns.size > most_columns {
    <small class="muted">
      "Only the first {most_columns} columns are shown here. All of them count, and are in the download."
    </small>
  }
}

fn assigned_lines(dataset: Dataset, split: Split) -> List<Line> {
  var lines = List<Line>()
  for row, it in assignments(dataset, split) {
    cells = dataset.row(row)
    lines.push(Line {
      number: row + 1,
      text: cells.join(" "),
      cells,
      side: it.side,
      group: it.group,
      reason: it.reason,
    })
  }

  lines
}

fn fold_columns(count: Size) -> List<data_table.Column> {
  List.filled_by(count, at => data_table.column("fold {at}", "Fold {at + 1}", has_data: false))
}

fn fold_at(field: Str) -> Int? { (try field.strip_prefix("fold ")).to_int() }

// Her own columns aren't fields of a Line, so each goes by its position.
fn cell_columns(dataset: Dataset) -> List<data_table.Column> {
  List.filled_by(min(dataset.columns.size, most_columns), at => {
    column = dataset.columns[at]
    data_table.column("{at}", column.name, numeric: column.kind is :numbers, has_data: false)
  })
}

fn cell_text(line: Line, field: Str) -> Text? { line.cells.get(try field.to_int()) }
