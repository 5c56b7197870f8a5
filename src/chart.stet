// Draws a report's curves as a picture.
import markup
import ./report { Curve, Report }
import ./species { carbon_per_tissue, Species }
import ./window { hours_per_day }

const width = 1_180
const left = 80
const plot_width = 720
const plot_height = 220
const first_top = 100
const panel_height = 290
const max_ticks = 8

// `values` has an item for each of the report's hours. `ends_at` is the hour of an extinction.
data Line { label: Text, color: Text, values: List<Size>, ends_at: Size? = none }
data Panel { title: Text, lines: List<Line> }

table color_of(species: Species) -> Str {
  :green_algae     => "#2e9e44"
  :film_algae      => "#a3a31c"
  :water_fleas     => "#e8590c"
  :copepods        => "#d6336c"
  :ramshorn_snails => "#8c5a2b"
  :trumpet_snails  => "#7048e8"
  :bacteria        => "#1c7ed6"
  :water_mold      => "#868e96"
}

pub fn draw(report: Report) -> Html {
  panels = panels_of(report)
  height = first_top + panels.size * panel_height - 20
  drawn = List.filled_by(panels.size, at => {
    draw_panel(panels[at], report.hours, first_top + at * panel_height)
  })

  """
    <svg xmlns="http://www.w3.org/2000/svg" width="{width}" height="{height}" font-family="sans-serif" font-size="13">
    <rect width="100%" height="100%" fill="white"/>
    <text x="{left}" y="34" font-size="22">{headline(report)}</text>
    <text x="{left}" y="56" fill="#555">Opened after {report.days_sealed.with_noun("day", "days")}, with {report.carbon.opened.with_commas()} units of carbon and {report.nitrogen.opened.with_commas()} of nitrogen.</text>
    {drawn}</svg>
    """
}

fn headline(report: Report) -> Text {
  days = report.web_days.with_noun("day", "days")
  if report.is_web_alive {
    "The food web was alive after {days}"
  } else {
    "The food web lasted {days}"
  }
}

fn panels_of(report: Report) -> List<Panel> {
  [
    Panel { title: "Living tissue", lines: report.populations.map(curve => line_for(curve)) },
    Panel {
      title: "Oxygen in the water, at dawn and dusk",
      lines: [Line { label: "oxygen", color: "#15aabf", values: report.dissolved_oxygen }],
    },
    Panel {
      title: "Minerals in the water, as the tissue that they could make",
      lines: [
        Line { label: "carbon", color: "#343a40", values: as_tissue(report.dissolved_carbon) },
        Line { label: "nitrogen", color: "#ae3ec9", values: report.dissolved_nitrogen },
      ],
    },
    Panel {
      title: "Dead tissue",
      lines: [
        Line { label: "detritus", color: "#c98a3c", values: report.detritus },
        Line { label: "sediment, lost for good", color: "#5c4033", values: report.sediment },
      ],
    },
  ]
}

fn as_tissue(amounts: [Size]) -> List<Size> {
  amounts.map<Size>(amount => amount / carbon_per_tissue)
}

fn line_for(curve: Curve) -> Line {
  var label = curve.species.name.replace("_", " ")
  if curve.extinction is some(fate) { label.add(": short of {fate.shortage}, day {fate.day}") }
  Line {
    label,
    color: color_of(curve.species),
    values: curve.tissue,
    ends_at: curve.extinction?.hour,
  }
}

// The end of an axis, and the distance between its ticks.
data Axis { end: Size, step: Size }

// Returns an axis that reaches `largest`, in steps of 1, 2 or 5 times a power of ten.
fn axis_for(largest: Size) -> Axis {
  var power: Size = 1
  loop {
    for multiple in [1, 2, 5] {
      step = multiple * power
      if step * max_ticks >= largest {
        return Axis { end: max(largest.round_up(step), step), step }
      }
    }

    power *= 10
  }
}

fn draw_panel(panel: Panel, hours: [Size], top: Int) -> Html {
  days = axis_for((hours.last() else 0).ceil_div(hours_per_day))
  amounts = axis_for(panel.lines.filter_map(line => line.values.max()).max() else 0)
  bottom = top + plot_height
  var parts = List<Html>()
  parts.push("<text x='{left}' y='{top - 14}' font-weight='bold'>{panel.title}</text>")

  for amount in 0..=amounts.end by amounts.step {
    y = y_of(amount, amounts, bottom)
    parts.push("""
      <line x1="{left}" x2="{left + plot_width}" y1="{y}" y2="{y}" stroke="#e4e4e4"/>
      <text x="{left - 6}" y="{y}" dy="4" text-anchor="end" font-size="11" fill="#555">{amount.with_commas()}</text>
      """)
  }

  for day in 0..=days.end by days.step {
    parts.push("""
      <text x="{x_of(day * hours_per_day, days)}" y="{bottom + 18}" text-anchor="middle" font-size="11" fill="#555">{day.with_noun("day", "days")}</text>
      """)
  }

  for row, line in panel.lines {
    var points = ""
    for at, hour in hours {
      points.add("{x_of(hour, days)},{y_of(line.values[at], amounts, bottom)} ")
      if line.ends_at is some(end) and hour > end { break }
    }

    parts.push("""
      <polyline points="{points}" fill="none" stroke="{line.color}" stroke-width="1.3" stroke-linejoin="round"/>
      <text x="{left + plot_width + 20}" y="{top + 12 + row * 22}" fill="{line.color}">● {line.label}</text>
      """)

    if line.ends_at is some(end) {
      parts.push("""
        <text x="{x_of(end, days)}" y="{bottom + 5}" text-anchor="middle" font-size="18" fill="{line.color}">×</text>
        """)
    }
  }

  "{parts}"
}

fn x_of(hour: Size, days: Axis) -> Text {
  (F64(left) + F64(plot_width * hour) / F64(days.end * hours_per_day)).to_fixed(1)
}

fn y_of(amount: Size, amounts: Axis, bottom: Int) -> Text {
  (F64(bottom) - F64(plot_height * amount) / F64(amounts.end)).to_fixed(1)
}
