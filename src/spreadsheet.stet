// An experiment's results as CSV.
import csv
import ./results { Row }
import ./species { Species }

pub fn write(rows: [Row]) -> Text {
  // The writer `for_people` quotes and guards more cells than the format allows.
  var sheet = csv.Writer.for_programs(',')
  for title in ["name", "stage", "rank", "web_days", "days_sealed", "place"] {
    sheet.write_cell(title)
  }

  for species in Species.all { sheet.write_cell(species.name) }
  sheet.write_cell("carbonate")
  sheet.write_cell("nitrate")
  for species in Species.all { sheet.write_cell("{species.name}_shortage") }
  sheet.end_row()

  var text = sheet.take_text()
  for row in rows {
    write_after_name(edit sheet, row)
    text.add("{name_cell(row.name)},{sheet.take_text()}")
  }

  text
}

// Some spreadsheets split at semicolons, and the writer can't be told to quote a cell for one.
fn name_cell(name: Str) -> Text {
  cell = without_formula(name)
  needs_quotes = cell.find_in(ascii_set(",;\"\r\n")) is not none or cell.starts_with("\u{feff}")
  if needs_quotes { `"` + cell.replace(`"`, `""`) + `"` } else { cell }
}

fn write_after_name(edit sheet: csv.Writer, row: Row) {
  sheet.write_cell(row.stage.name)
  for amount in [row.rank, row.web_days, row.days_sealed] { sheet.write_cell(number(amount)) }
  sheet.write_cell(row.place?.name else "")
  for species in Species.all { sheet.write_cell(number(row.stock?.of(species))) }
  sheet.write_cell(number(row.stock?.carbonate))
  sheet.write_cell(number(row.stock?.nitrate))
  for species in Species.all {
    loss = row.extinctions?.first_where(one => one.species == species)
    sheet.write_cell(loss?.shortage.name else "")
  }

  sheet.end_row()
}

fn number(amount: Int?) -> Text {
  if amount is some(value) { "{value}" } else { "" }
}

// A student chooses their own name, and a spreadsheet would run one that looks like a formula.
fn without_formula(name: Str) -> Text {
  if name.get(0) is some('=' | '+' | '-' | '@') { "'{name}" } else { name }
}
