// An experiment's results as CSV. The csv library isn't used, since its writer `for_programs` can't
// be told to quote a cell for a semicolon, and `for_people` quotes and guards too many.
import ./results { Row }
import ./species { Species }

type Column =
  | name
  | stage
  | rank
  | web_days
  | days_sealed
  | place
  | portions(Species)
  | carbonate
  | nitrate
  | shortage(Species)

// The titles and every row are written from this one list.
const columns: List<Column> = [Column.name, :stage, :rank, :web_days, :days_sealed, :place]
  + Species.all.map(species => Column.portions(species))
  + [Column.carbonate, :nitrate]
  + Species.all.map(species => Column.shortage(species))

pub fn write(rows: [Row]) -> Text {
  var sheet = ""
  add_line(edit sheet, column => column.title())
  for row in rows { add_line(edit sheet, column => column.cell(row)) }
  sheet
}

fn add_line(edit sheet: Text, cell_in: fn(Column) -> Text) {
  for at, column in columns {
    if at > 0 { sheet.push(',') }
    sheet.add(cell_in(column))
  }

  sheet.add("\r\n")
}

fn Column.title(self) -> Text {
  match self {
    :portions(species) => species.name
    :shortage(species) => "{species.name}_shortage"
    else => "{self}"  // the name of its case
  }
}

// Only a name is written by a person, so no other cell can need quotes.
fn Column.cell(self, row: Row) -> Text {
  match self {
    :name => quoted(without_formula(row.name))
    :stage => row.stage.name
    :rank => number(row.rank)
    :web_days => number(row.web_days)
    :days_sealed => number(row.days_sealed)
    :place => row.place?.name else ""
    :portions(species) => number(row.stock?.of(species))
    :carbonate => number(row.stock?.carbonate)
    :nitrate => number(row.stock?.nitrate)
    :shortage(species) => {
      loss = row.extinctions?.first_where(one => one.species == species)
      loss?.shortage.name else ""
    }
  }
}

fn number(amount: Int?) -> Text {
  if amount is some(value) { "{value}" } else { "" }
}

// A student chooses their own name, and a spreadsheet would run one that looks like a formula.
fn without_formula(name: Str) -> Text {
  if name.get(0) is some('=' | '+' | '-' | '@') { "'{name}" } else { name }
}

const byte_order_mark = "\u{feff}"

// Puts a cell in quotes if it needs them. Some spreadsheets split at semicolons as well as commas.
// A reader could drop a leading byte-order mark, so that's quoted too, as the csv library would.
// Signing up refuses such a name today, but this doesn't rely on that.
fn quoted(cell: Str) -> Text {
  needs_quotes =
    cell.find_in(ascii_set(",;\"\r\n")) is not none or cell.starts_with(byte_order_mark)
  if needs_quotes { `"` + cell.replace(`"`, `""`) + `"` } else { cell }
}
