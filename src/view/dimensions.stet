// The page of dimensions: a table of them all, and the details of the one that's selected.
import extra/term_ui as ui
import ../analysis { Analysis }
import ../app { App }
import ../sheet { Dimension }
import ../units { length_text }
import ../worst_case { Limits }
import ./look { Line, line }

const columns = [
  ui.TableColumn { title: "Part", width: :at_most(18) },
  ui.TableColumn { title: "From" },
  ui.TableColumn { title: "To" },
  ui.TableColumn { title: "Size", width: :fit, align: :right },
  ui.TableColumn { title: " Tolerance", width: :fit },
  ui.TableColumn { title: "", width: :fixed(10) },
]

const details_rows = 6

const welcome = """
  There are no dimensions yet. Press a to add one.

  Picture the assembly along one axis. A dimension goes from a surface on the left to one on the right. Where two parts touch, give both surfaces the same name.
  """

pub fn show(edit app: App) {
  if ui.is_pressed(:char('a'), help: "add") { app.open_form(:dimension(none)) }
  count = app.sheet().dimensions.size
  if count == 0 { return look.empty_page("Dimensions", welcome) }

  ui.panel("Dimensions, in mm", () => {
    selected = app.selected_dimension
    app.selected_dimension = ui.table_list(
      "dimensions",
      columns,
      count,
      selected,
      (row, column) => {
        ui.label(cell(app.analysis.value, row, column), align: columns[column].align)
      },
    )
  })

  dimension = app.sheet().dimensions[app.selected_dimension]
  ui.column(height: :fixed(details_rows), () => {
    look.details(look.dimension_text(dimension), app.selected_dimension, app.revision, _ => {
      detail_lines(app.analysis.value, app.selected_dimension)
    })
  })

  if look.is_edit_pressed() { app.open_form(:dimension(app.selected_dimension)) }
  if ui.is_pressed(:char('d'), help: "delete") { app.delete_dimension() }
  if ui.is_pressed(:char('b'), help: "bought in") { app.toggle_bought_in() }
  if ui.is_pressed(:char('c'), help: "center") { app.center_dimension() }
}

fn cell(analysis: Analysis, row: Size, column: Size) -> Text {
  dimension = analysis.sheet.dimensions[row]
  match column {
    0 => "{dimension.part} "
    1 => dimension.from.spelling
    2 => dimension.to.spelling
    3 => length_text(dimension.nominal, analysis.places)
    4 => " {dimension.tolerance.text(analysis.places)}"
    _ if analysis.sheet.is_bought_in(dimension.part) => "bought in"
    _ if dimension.offers.is_empty() => ""
    else => dimension.offers.size.with_noun("price", "prices")
  }
}

fn detail_lines(analysis: Analysis, index: Size) -> List<Line> {
  dimension = analysis.sheet.dimensions[index]
  sizes = Limits { low: dimension.smallest(), high: dimension.largest() }
  prices = if analysis.sheet.is_bought_in(dimension.part) {
    "The part is bought in, so no suggestion alters it."
  } else {
    listed(offer_texts(dimension, analysis.places))
  }

  leeway = dimension.leeway.map(each => "    Leeway  {each.text(analysis.places)}") else ""
  [
    line("Limits          {look.limits_text(sizes, analysis.places)}{leeway}"),
    line("Prices          {prices}"),
    line("Adds to         {gaps_crossing(analysis, index, adds: true)}"),
    line("Subtracts from  {gaps_crossing(analysis, index, adds: false)}"),
  ]
}

fn listed(items: [Text]) -> Text {
  if items.is_empty() { "none" } else { items.join(", ") }
}

fn offer_texts(dimension: Dimension, places: Size) -> List<Text> {
  in_use = dimension.offer_in_use()
  List.filled_by(dimension.offers.size, at => {
    offer = dimension.offers[at]
    remark = if at == in_use {
      " (in use)"
    } else if offer.tolerance == dimension.tolerance {
      " (not used)"
    } else if offer.tolerance.is_finer_than(dimension.tolerance) {
      ""
    } else {
      " (outside these limits)"
    }

    "{offer.tolerance.text(places)} for {offer.price}{remark}"
  })
}

fn gaps_crossing(analysis: Analysis, index: Size, adds: Bool) -> Text {
  var names = List<Text>()
  for gap, finding in analysis.findings {
    if finding is :one(links) and links.any(link => link.index == index and link.adds == adds) {
      names.push(analysis.sheet.gaps[gap].name.spelling)
    }
  }

  listed(names)
}
