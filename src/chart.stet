// The coverage chart: a bar for each campus, along one time axis.
import markup
import ./datestamp
import ./plan { Reason }
import ./reports { Standing }
import ./span { Second, Span }

const width = 1000
const plot_left = 30
const plot_width = width - 2 * plot_left
const rows_top = 104
const row_height = 54
const bar_height = 22

// One missing day in twenty years still has to be seen.
const min_gap_width = 3.0

// These colors stay apart for color-blind readers.
table Shade     | color: Str | label: Str {
  complete      | "#0072b2"  | "Complete"
  unanswered    | "#d4d4d4"  | "No reply yet"
  paging        | "#56b4e9"  | "Paging"
  interrupted   | "#cc79a7"  | "Interrupted"
  capped        | "#f0b429"  | "Capped, being split"
  full_step     | "#a31515"  | "Capped, too short to split"
  dates_ignored | "#000000"  | "Capped, dates ignored"
  damaged       | "#5e3c99"  | "Interrupted, stuck"
}

table shade_of(reason: Reason) -> Shade {
  :unanswered                            => :unanswered
  :paging                                => :paging
  :interrupted                           => :interrupted
  :capped                                => :capped
  :stuck(:full_step)                     => :full_step
  :stuck(:dates_ignored | :same_records) => :dates_ignored
  :stuck(:damaged_step | :trailing_text) => :damaged
}

pub fn svg(standings: [Standing], now: Second) -> Text {
  // The axis is at least a day long, even if nothing is due yet.
  var start: Second = now - datestamp.day
  for standing in standings {
    if standing.due is some(due) { start = min(start, due.start) }
  }

  axis = Span { start, end: now }

  var rows = List<Html>()
  for index, standing in standings {
    rows.push(row(standing, axis, rows_top + index * row_height))
  }

  bottom = rows_top + standings.size * row_height
  height = bottom + 40
  image: Html = """
    <svg xmlns="http://www.w3.org/2000/svg" width="{width}" height="{height}"
      viewBox="0 0 {width} {height}" font-family="sans-serif" font-size="13" fill="#222">
    <rect width="{width}" height="{height}" fill="#fff"/>
    <text x="{plot_left}" y="40" font-size="20">Thesis harvest coverage on {datestamp.date_of(now)}</text>
    {legend(standings)}
    {rows}
    <line x1="{plot_left}" x2="{plot_left + plot_width}" y1="{bottom}" y2="{bottom}" stroke="#888"/>
    {ticks(axis).map(((second, label)) => tick(x_of(second, axis), bottom, label))}
    </svg>
    """
  image.xml() + "\n"
}

fn x_of(second: Second, axis: Span) -> F64 {
  F64(plot_left) + F64(plot_width) * F64(second - axis.start) / F64(axis.length())
}

// Few catalogs are paged, ignore dates or stay damaged, so those shades are only explained if used.
fn legend(standings: [Standing]) -> List<Html> {
  used = standings.flat_map(standing => standing.requests.map(request => shade_of(request.reason)))
  var items = List<Html>(), x = plot_left, y = 62
  for shade in Shade.all {
    if shade is :paging | :dates_ignored | :damaged and not used.has(shade) { continue }
    item_width = 48 + 7 * shade.label.size
    if x + item_width > width {
      x = plot_left
      y += 20
    }

    items.push("<rect x='{x}' y='{y}' width='14' height='14' fill='{shade.color}'/>")
    items.push("<text x='{x + 20}' y='{y + 12}'>{shade.label}</text>\n")
    x += item_width
  }

  items
}

fn row(standing: Standing, axis: Span, top: Int) -> Html {
  var bars = List<Html>(), progress = "nothing is due yet"
  if standing.due is some(due) {
    progress = "{standing.share_complete()} complete"
    complete = due.without(standing.requests.map(request => request.gap))
    parts = complete.map(span => (Shade.complete, span))
      + standing.requests.map(request => (shade_of(request.reason), request.gap))

    // The worst are drawn last, so that no neighbor hides them.
    for (shade, span) in parts.sorted_by(part => Int(part.0)) {
      (first, last) = datestamp.bounds(span, standing.campus.granularity)
      left = x_of(span.start, axis)
      bar_width =
        max(x_of(span.end, axis) - left, if shade is :complete { 0.0 } else { min_gap_width })
      bars.push("""
        <rect x="{left.to_fixed(1)}" y="{top + 20}" width="{bar_width.to_fixed(1)}" height="{bar_height}"
          fill="{shade.color}"><title>{shade.label}: {first} to {last}</title></rect>
        """)
    }
  }

  """
    <text x="{plot_left}" y="{top + 13}" font-weight="bold">{standing.campus.name}</text>
    <text x="{plot_left + plot_width}" y="{top + 13}" text-anchor="end"
      fill="#555">{standing.thesis_count().with_noun("thesis", "theses")}, {progress}</text>
    <g shape-rendering="crispEdges">{bars}</g>
    """
}

// Marks whole months on a short axis, and whole years on a long one.
fn ticks(axis: Span) -> List<(Second, Text)> {
  months =
    datestamp.date_of(axis.start).year_month().through(datestamp.date_of(axis.end).year_month())
  months_apart = match months.size {
    0..=12 => 1
    13..=36 => 3
    else => 12 * months.size.ceil_div(12 * 15)
  }

  var marks = List<(Second, Text)>()
  for month in months {
    second = datestamp.start_of(month.first_day())
    if axis.has(second) and (12 * month.year + month.month - 1) % months_apart == 0 {
      marks.push((second, if months_apart < 12 { "{month}" } else { "{month.year}" }))
    }
  }

  marks
}

fn tick(position: F64, top: Int, label: Str) -> Html {
  x = position.to_fixed(1)
  """
    <line x1="{x}" x2="{x}" y1="{top}" y2="{top + 5}" stroke="#888"/>
    <text x="{x}" y="{top + 20}" text-anchor="middle" fill="#555">{label}</text>
    """
}
