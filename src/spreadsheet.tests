import csv
import ./results { Loss }
import ./stock { Stock }

test "a name is quoted if it has to be, and is never run as a formula" {
  (name, cell) = each(
    ("=a+b", "'=a+b"),
    ("+1", "'+1"),
    ("-1", "'-1"),
    ("@bo", "'@bo"),
    ("a=b", "a=b"),
    ("a,b", `"a,b"`),
    ("=a,b", `"'=a,b"`),
    (`a"b`, `"a""b"`),
    ("a;=b", `"a;=b"`),
    ("=a;b", `"'=a;b"`),
    (`a;"b",c`, `"a;""b"",c"`),
    ("bo", "bo"),
    ("Émile", "Émile"),
  )

  expect write([Row { student: "s", name }]).lines()[1] == "{cell},no_jar" + ",".repeat(22)
}

test "a name with no semicolon is quoted just as the library would" (rest: Text) {
  name = each("a", "\r", "\n", "\u{feff}") + rest.replace(";", ",")
  var line = ""
  csv.add_exact_row(edit line, [name], ',')
  expect "{Column.name.cell(Row { student: "s", name })}\r\n" == line
}

test "each amount and each shortage is in its own column" {
  stock = Stock {
    green_algae: 1,
    film_algae: 2,
    water_fleas: 3,
    copepods: 4,
    ramshorn_snails: 5,
    trumpet_snails: 6,
    bacteria: 7,
    water_mold: 8,
    carbonate: 9,
    nitrate: 10,
  }

  row = Row {
    student: "s",
    name: "bo",
    stage: :opened,
    stock,
    place: :bookshelf,
    rank: 11,
    web_days: 12,
    days_sealed: 13,
    extinctions: [
      Loss { species: :water_mold, day: 1, shortage: :food },
      Loss { species: :film_algae, day: 2, shortage: :light },
    ],
  }

  expect write([row]).lines()[1]
    == "bo,opened,11,12,13,bookshelf,1,2,3,4,5,6,7,8,9,10,,light,,,,,,food"
}
