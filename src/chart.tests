import ./samples { balanced, report_after }
import ./stock { Stock }

test "an axis has round steps, and reaches its largest value" {
  expect axis_for(0) == Axis { end: 1, step: 1 }
  expect axis_for(9) == Axis { end: 10, step: 2 }
  expect axis_for(3_650) == Axis { end: 4_000, step: 500 }
}

test "there's a line for each species and each pool" {
  picture = draw(report_after(balanced, each(0h, 1h, 100h))).text()
  expect picture.count("<polyline") == 10 and not picture.contains("NaN")
  expect picture.contains("The food web was alive after")
}

test "an extinction is marked with its day and its shortage" {
  picture = draw(report_after(Stock { water_fleas: 1 }, 500h)).text()
  expect picture.contains("water fleas: short of food, day 5") and picture.count("×") == 1
}
