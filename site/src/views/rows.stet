// The table's rows, as she pasted them.
import fields
import extra/data_table
import ../rules/dataset { Dataset }

data Line { number: Int, cells: List<Text> }
Line is fields.Fields

pub view Preview(dataset: Dataset) {
  live lines = List.filled_by(dataset.row_count(), row => Line {
    number: row + 1,
    cells: dataset.row(Size(row)),
  })

  live columns = [data_table.column("number", "Row", sortable: false)] + cell_columns(dataset)
  live table = data_table.table(@lines, line => "{line.number}", @columns)

  <section class="sheet preview" aria-label="Your table">
    <data_table.Table table={@table} label="Your table" cards={false} style.max-height="15rem">
      view cell(line, field) { {cell_text(line, field) else "{line.number}"} }
    </data_table.Table>
    <data_table.Footer table={@table}/>
  </section>
}

// Her own columns aren't fields of a Line, so each goes by its position.
fn cell_columns(dataset: Dataset) -> List<data_table.Column> {
  List.filled_by(dataset.columns.size, at => {
    column = dataset.columns[at]
    data_table.column("{at}", column.name, numeric: column.kind is :numbers, has_data: false)
  })
}

fn cell_text(line: Line, field: Str) -> Text? { line.cells.get(try field.to_int()) }
