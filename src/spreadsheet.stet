// An experiment's results as CSV.
import csv
import ./results { Row }
import ./species { Species }

pub fn write(rows: [Row]) -> Text {
  // The writer `for_people` quotes and guards more cells than the format allows.
  var sheet = csv.Writer.for_programs(',')
  for title in ["name", "stage", "rank", "web_days", "days_sealed", "place"] {
    sheet.write_cell(title)
  }

  for species in Species.all { sheet.write_cell(species.name) }
  sheet.write_cell("carbonate")
  sheet.write_cell("nitrate")
  for species in Species.all { sheet.write_cell("{species.name}_shortage") }
  sheet.end_row()

  for row in rows { write_row(edit sheet, row) }
  sheet.take_text()
}

fn write_row(edit sheet: csv.Writer, row: Row) {
  sheet.write_cell(without_formula(row.name))
  sheet.write_cell(row.stage.name)
  for amount in [row.rank, row.web_days, row.days_sealed] { sheet.write_cell(number(amount)) }
  sheet.write_cell(row.place?.name else "")
  for species in Species.all { sheet.write_cell(number(row.stock?.of(species))) }
  sheet.write_cell(number(row.stock?.carbonate))
  sheet.write_cell(number(row.stock?.nitrate))
  for species in Species.all {
    loss = row.extinctions?.first_where(one => one.species == species)
    sheet.write_cell(loss?.shortage.name else "")
  }

  sheet.end_row()
}

fn number(amount: Int?) -> Text {
  if amount is some(value) { "{value}" } else { "" }
}

// A student chooses their own name, and a spreadsheet would run one that looks like a formula.
fn without_formula(name: Str) -> Text {
  if name.get(0) is some('=' | '+' | '-' | '@') { "'{name}" } else { name }
}
