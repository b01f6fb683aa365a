// Two rows about how much is lit: the figures, and a chart from midnight to midnight.
import extra/term_ui as ui
import extra/tui { Frame, Style }
import ./app { App }
import ./brightness { full_brightness }
import ./clock { TimeOfDay, minutes_per_day }
import ./crowding { Crowding }
import ./figures

const bars = ["▁", "▂", "▃", "▄", "▅", "▆", "▇", "█"]

pub fn show(app: App) {
  crowding = app.crowding
  now = app.time_of_day()
  ui.row(gap: 1, () => {
    if crowding.is_crowded(now) {
      ui.label(
        "Lit {share(crowding, now)} TOO MUCH",
        style: Style { color: :red, bold: true },
        width: :fixed(19),
      )
    } else {
      ui.label("Lit {share(crowding, now)}", style: Style { bold: true }, width: :fixed(19))
    }

    figures.label("Worst {clock.format(crowding.worst())}, {share(crowding, crowding.worst())} ")
    each_day = crowding.minutes_within(minutes_per_day).with_commas()
    so_far = crowding.minutes_within(app.elapsed()).with_commas()
    figures.label("Over {crowding.limit}%: {each_day} min/day, {so_far} so far")
  })

  ui.row(gap: 1, () => {
    ui.label("00:00", style: Style { dim: true })
    ui.canvas(height: :fixed(1), (edit frame) => chart(edit frame, crowding, app.place_in_day()))
    ui.label("24:00", style: Style { dim: true })
  })
}

// Rounds up, so that a minute that's over the limit never seems to be at it.
fn share(crowding: Crowding, time: TimeOfDay) -> Text {
  tenths =
    (crowding.brightness_sums[time] * 1000).ceil_div(crowding.screen_pixels * full_brightness)
  "{tenths / 10}.{tenths % 10}%"
}

// Each column shows the busiest of its minutes, so that a single crowded one can't be missed. The
// bars go from the day's least to its most.
fn chart(edit frame: Frame, crowding: Crowding, now: TimeOfDay) {
  sums = crowding.brightness_sums
  least = sums.min() else panic("a day has minutes")
  most = sums[crowding.worst()]
  columns = min(frame.columns, minutes_per_day)
  for column in 0..columns {
    start = column * minutes_per_day / columns
    end = (column + 1) * minutes_per_day / columns
    busiest = start + (sums[start..end].find_max_by(sum => sum) else panic("a column has minutes"))
    height = if most == least {
      0
    } else {
      (sums[busiest] - least) * (bars.size - 1) / (most - least)
    }

    style = Style { color: if crowding.is_crowded(busiest) { :red } else { :numbered(244) } }
    if start <= now < end {
      frame.put(column, 0, "┃", Style {
        color: if crowding.is_crowded(busiest) { :red } else { :usual },
      })
    } else {
      frame.put(column, 0, bars[height], style)
    }
  }
}
