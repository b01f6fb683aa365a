// The middle of the terminal: the face, its heat map, and the hottest pixels.
import extra/term_ui as ui
import extra/tui { Style }
import ./app { App }
import ./face { Face }
import ./heat
import ./picture { Ink }
import ./screen { Point }
import ./wear { Wear }

const heading = Style { bold: true }
const lit = Ink { color: :numbered(231), strength: 1 }

const gap = 2
const sidebar_columns = 18
const hottest_listed = 6
const legend_percents = [100, 50, 25, 10, 1]

pub fn show(app: App) {
  face = app.comparison.face
  :running(wear) = app.comparison.trials[0] else panic("a face that stays still always fits")
  ui.with_size((columns, rows) => {
    // Each picture has a title above it.
    zoom = min((columns - sidebar_columns - 2 * gap) / 2, 2 * (rows - 1)) / face.screen.diameter
    ui.row(height: :fill, gap: gap, () => {
      if zoom < 1 {
        ask_for_room(face.value, columns, rows)
      } else {
        face_pane(app, wear, zoom)
        pane(
          "Wear: {wear.pattern.name}",
          face.value,
          zoom,
          pixel => heat.ink(wear.minutes_at(pixel), app.total_minutes()),
        )
      }

      sidebar(wear, app.total_minutes())
    })
  })
}

fn ask_for_room(face: Face, columns: Size, rows: Size) {
  (picture_columns, picture_rows) = picture.size(face.screen, 1)
  lacking = [
    (2 * (picture_columns + gap) + sidebar_columns - columns, "more column"),
    (picture_rows + 1 - rows, "more row"),
  ]
  amounts = lacking
    .filter(((count, _)) => count > 0)
    .map(((count, noun)) => count.with_noun(noun, "{noun}s"))
  ui.text("The pictures need {amounts.join(" and ")}.", width: :fill)
}

fn pane(title: Str, face: Face, zoom: Int, ink_of: fn(Point) -> Ink) {
  (columns, _) = picture.size(face.screen, zoom)
  ui.column(width: :fixed(columns), () => {
    ui.label(title, style: heading, align: :center)
    ui.canvas((edit frame) => picture.draw(edit frame, face.screen, zoom, ink_of))
  })
}

fn face_pane(app: App, wear: Wear, zoom: Int) {
  shift = wear.pattern.shift_at(app.elapsed())
  shifted = Set.of(wear.face.frames[app.time_of_day()].map(pixel => pixel.plus(shift)))
  pane("Face, shifted {shift}", wear.face.value, zoom, pixel => if shifted.has(pixel) {
    lit
  } else {
    picture.unlit
  })
}

fn sidebar(wear: Wear, total_minutes: Size) {
  ui.column(width: :fixed(sidebar_columns), () => {
    ui.label("Hottest    Minutes", style: heading)
    hottest = wear.hottest()
    for rank in 0..hottest_listed {
      if hottest.get(rank) is some(hot) {
        swatch("{hot.pixel}", hot.minutes, total_minutes)
      } else {
        ui.label(" ")
      }
    }

    ui.label(" ")
    ui.label("Share of the run", style: heading)
    for percent in legend_percents {
      swatch("{percent}%", total_minutes * percent / 100, total_minutes)
    }
  })
}

fn swatch(name: Str, minutes: Int, total_minutes: Size) {
  ui.styled_text([
    tui.Run { text: "██ ", style: Style { color: heat.ink(minutes, total_minutes).color } },
    tui.Run { text: "{name.pad_end(7)}{minutes.with_commas().pad_start(8)}" },
  ])
}
