// The page of dimensions: a table of them all, and the details of the one that's selected.
import extra/term_ui as ui
import ../analysis { Analysis }
import ../app { App }
import ../sheet { Dimension }
import ../units { length_text }
import ../worst_case { Limits }
import ./look { Line, line }

table Column | title: Str   | width: ui.Length | align: ui.Align {
  part       | "Part"       | :at_most(18)     | :left
  from       | "From"       | :fill            | :left
  to         | "To"         | :fill            | :left
  size       | "Size"       | :fit             | :right
  tolerance  | " Tolerance" | :fit             | :left
  remark     | ""           | :fixed(10)       | :left
}

const details_rows = 6

const welcome = """
  There are no dimensions yet. Press a to add one.

  Picture the assembly along one axis. A dimension goes from a surface on the left to one on the right. Where two parts touch, give both surfaces the same name.
  """

pub fn show(edit app: App) {
  if ui.is_pressed(:char('a'), help: "add") { app.open_form(:dimension(none)) }
  if app.sheet().dimensions.is_empty() { return look.empty_page("Dimensions", welcome) }

  ui.panel("Dimensions, in mm", () => {
    app.selected_dimension = dimension_table(app.analysis.value, app.selected_dimension)
  })

  dimension = app.sheet().dimensions[app.selected_dimension]
  ui.column(height: :fixed(details_rows), () => {
    look.details(look.dimension_text(dimension), app.selected_dimension, app.revision, _ => {
      detail_lines(app.analysis.value, app.selected_dimension)
    })
  })

  if look.is_edit_pressed() { app.open_form(:dimension(app.selected_dimension)) }
  if ui.is_pressed(:char('d'), help: "delete") { app.delete_dimension() }
  if ui.is_pressed(:char('b'), help: "bought in") { app.toggle_bought_in() }
  if ui.is_pressed(:char('c'), help: "center") { app.center_dimension() }
}

// Returns the row that's selected.
fn dimension_table(analysis: Analysis, selected: Size) -> Size {
  columns = Column.all.map(each => {
    ui.TableColumn { title: each.title, width: each.width, align: each.align }
  })

  ui.table_list("dimensions", columns, analysis.sheet.dimensions.size, selected, (row, at) => {
    column = Column.all[at]
    ui.label(text_in(column, analysis, analysis.sheet.dimensions[row]), align: column.align)
  })
}

fn text_in(column: Column, analysis: Analysis, dimension: Dimension) -> Text {
  match column {
    :part => "{dimension.part} "
    :from => dimension.from.spelling
    :to => dimension.to.spelling
    :size => length_text(dimension.nominal, analysis.places)
    :tolerance => " {dimension.tolerance.text(analysis.places)}"
    :remark if analysis.sheet.is_bought_in(dimension.part) => "bought in"
    :remark if dimension.offers.is_empty() => ""
    :remark => dimension.offers.size.with_noun("price", "prices")
  }
}

fn detail_lines(analysis: Analysis, index: Size) -> List<Line> {
  dimension = analysis.sheet.dimensions[index]
  sizes = Limits { low: dimension.smallest(), high: dimension.largest() }
  prices = if analysis.sheet.is_bought_in(dimension.part) {
    "The part is bought in, so no suggestion alters it."
  } else {
    listed(offer_texts(dimension, analysis.places))
  }

  leeway = dimension.leeway.map(each => "    Leeway  {each.text(analysis.places)}") else ""
  [
    line("Limits          {look.limits_text(sizes, analysis.places)}{leeway}"),
    line("Prices          {prices}"),
    line("Adds to         {gaps_crossing(analysis, index, adds: true)}"),
    line("Subtracts from  {gaps_crossing(analysis, index, adds: false)}"),
  ]
}

fn listed(items: [Text]) -> Text {
  if items.is_empty() { "none" } else { items.join(", ") }
}

fn offer_texts(dimension: Dimension, places: Size) -> List<Text> {
  in_use = dimension.offer_in_use()
  List.filled_by(dimension.offers.size, at => {
    offer = dimension.offers[at]
    remark = if at == in_use {
      " (in use)"
    } else if offer.tolerance == dimension.tolerance {
      " (not used)"
    } else if offer.tolerance.is_finer_than(dimension.tolerance) {
      ""
    } else {
      " (outside these limits)"
    }

    "{offer.tolerance.text(places)} for {offer.price}{remark}"
  })
}

fn gaps_crossing(analysis: Analysis, index: Size, adds: Bool) -> Text {
  var names = List<Text>()
  for gap, finding in analysis.findings {
    if finding is :one(links) and links.any(link => link.index == index and link.adds == adds) {
      names.push(analysis.sheet.gaps[gap].name.spelling)
    }
  }

  listed(names)
}
