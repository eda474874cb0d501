// Lays out a table in a details panel as lines. Each row is a name and then its figures. Only names
// give way to fit the width: they wrap in their column, or else go above their figures.
import extra/tui { Run }
import ./look { Line, cell }

const column_gap = "  "

// In less room than this, a wrapped name would take up the whole table.
pub const min_wrap_width = 8

pub type Align = left | right

// A column of figures.
pub data Column { title: Str, align: Align = :left }

// It has a figure for each column.
pub data Row { name: Run, figures: List<Run> }

pub fn lines(name_title: Str, columns: [Column], take body: List<Row>, width: Size) -> List<Line> {
  titles = columns.map(column => cell(column.title, look.muted))
  var rows = body
  rows.insert(0, Row { name: cell(name_title, look.muted), figures: titles })

  widths = List.filled_by(columns.size, at => line_up(edit rows, at, columns[at].align))
  needs = rows.map(row => tui.display_width(row.name.text))
  name_width = min(widest(needs), width - room_taken_by(widths))
  names_go_above = name_width < min(widest(needs), min_wrap_width)

  var laid_out = List<Line>()
  for at, row in take rows {
    if names_go_above {
      laid_out.append(with_name_above(row))
    } else if needs[at] > name_width {
      laid_out.append(with_name_wrapped(row, name_width))
    } else {
      laid_out.push(with_name_beside(row, padding: name_width - needs[at]))
    }
  }

  laid_out
}

fn widest(widths: [Size]) -> Size { widths.max() else panic("there's a heading") }

// Pads one column's figures to the width of the widest, and returns that.
fn line_up(edit rows: List<Row>, column: Size, align: Align) -> Size {
  needs = rows.map(row => tui.display_width(row.figures[column].text))
  width = widest(needs)
  for at, need in needs {
    edit text = rows[at].figures[column].text
    padding = " ".repeat(width - need)
    if align is :right { text.insert(0, padding) } else { text.add(padding) }
  }

  width
}

// An empty column at the end takes no room.
fn room_taken_by(widths: [Size]) -> Int {
  last = widths.find_last_where(each => each > 0) else panic("there's a heading")
  widths[..=last].sum(each => column_gap.size + each)
}

fn with_name_beside(take row: Row, padding: Size) -> Line {
  Row { name, figures } = take row
  var cells = figures
  cells.insert(0, name)
  cells[0].text.add(" ".repeat(padding))
  for edit each in cells[..cells.size - 1] { each.text.add(column_gap) }
  cells
}

fn with_name_wrapped(take row: Row, name_width: Size) -> List<Line> {
  var wrapped = tui.wrap([row.name], name_width)
  row.name.text = wrapped[0].map(run => run.text).join("").trim_end()

  // A single character of many parts can be wider than the column.
  padding = max(name_width - tui.display_width(row.name.text), 0)
  wrapped[0] = with_name_beside(row, padding)
  wrapped
}

fn with_name_above(take row: Row) -> List<Line> {
  if row.name.text.is_empty() { return [with_name_beside(row, padding: 0)] }
  name = look.line(replace(edit row.name.text, ""), row.name.style)
  [name, with_name_beside(row, padding: 0)]
}
