// What the page's tables have in common.
import fields
import extra/data_table

// An order's tables are short, and are read and printed whole.
pub const all_rows = data_table.Query { page_size: 0xffff_ffff }

pub data Heading { label: Text, is_figure: Bool = false }

// A cell's note is shown small, after its text.
pub data Cell { text: Text, note: Text = "", is_strong: Bool = false }

data Line { position: Int, cells: List<Cell> }

Line is fields.Fields

// A table that's only read. Each row has a cell for each heading.
pub view TextTable(label: Str, headings: [Heading], rows: [List<Cell>], ...div) {
  live columns = List.filled_by(headings.size, at => column_for(at, headings[at]))
  live lines = List.filled_by(rows.size, position => Line { position, cells: rows[position] })
  live table = data_table.table(@lines, line => "{line.position}", @columns, query: all_rows)

  <div class="text-table" ...>
    <data_table.Table table={@table} label={label}>
      view cell(line, field) {
        at = field.to_int() else return
        shown = line.cells.get(at) else return
        <span class.strong={shown.is_strong}>{shown.text}</span>
        if not shown.note.is_empty() { " " <small>{shown.note}</small> }
      }
    </data_table.Table>
  </div>
}

fn column_for(position: Int, heading: Heading) -> data_table.Column {
  data_table.column(
    "{position}",
    heading.label,
    numeric: heading.is_figure,
    cell_class: if heading.is_figure { none } else { "wrap" },
    has_data: false,
  )
}
