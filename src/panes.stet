// The middle of the terminal: the face, its heat map, and the hottest pixels.
import extra/term_ui as ui
import extra/tui { Style }
import ./app { App }
import ./clock
import ./face { Face }
import ./figures
import ./gray
import ./heat
import ./pattern { Rejection }
import ./picture { Ink }
import ./screen { Point }
import ./wear { Wear, full_wear, whole_minutes }

const heading = Style { bold: true }
const pushed_off = Ink { color: :numbered(196), strength: gray.white.strength + 1 }

const gap = 2
const sidebar_columns = 18
const hottest_listed = 6
const legend_row = hottest_listed + 2
const legend_percents = [100, 50, 25, 10, 1]

// This holds a title with any shift, so the panes don't move while the face does.
const min_pane_columns = 21

// The columns that a pane may take, and the largest zoom at which its picture fits.
type Room { columns: Int, zoom: Int }

pub fn show(app: App) {
  face = app.comparison.face.value
  ui.with_size((columns, rows) => ui.row(height: :fill, gap: gap, () => {
    pane_columns = (columns - sidebar_columns - 2 * gap) / 2

    // Each picture has a title above it.
    zoom = min(pane_columns, 2 * (rows - 1)) / face.screen.diameter
    room = Room { columns: pane_columns, zoom }
    match app.trial() {
      :running(wear) => {
        if zoom < 1 {
          ask_for_room(face, columns, rows)
        } else {
          face_pane(app, wear, room)
          heat_pane(wear, app.total_minutes(), room)
        }

        sidebar(wear, app.total_minutes())
      }
      :rejected(pattern, reason) => {
        if zoom < 1 {
          ask_for_room(face, columns, rows)
        } else {
          rejection_pane(face, reason, room)
        }

        explain_rejection(pattern.name, reason, has_picture: zoom >= 1)
      }
    }
  }))
}

fn ask_for_room(face: Face, columns: Size, rows: Size) {
  (picture_columns, picture_rows) = picture.size(face.screen, 1)
  lacking = [
    (2 * (picture_columns + gap) + sidebar_columns - columns, "more column"),
    (picture_rows + 1 - rows, "more row"),
  ]
  amounts = lacking
    .filter(((count, _)) => count > 0)
    .map(((count, noun)) => count.with_noun(noun, "{noun}s"))
  figures.paragraph("The pictures need {amounts.join(" and ")}.")
}

fn pane(title: Str, face: Face, room: Room, ink_of: fn(Point) -> Ink) {
  (picture_columns, _) = picture.size(face.screen, room.zoom)
  wanted = max(picture_columns, max(tui.display_width(title), min_pane_columns))
  ui.column(width: :fixed(min(wanted, room.columns)), () => {
    ui.label(title, style: heading, align: :center)
    ui.row(() => {
      ui.spacer()
      ui.canvas(
        width: :fixed(picture_columns),
        (edit frame) => picture.draw(edit frame, face.screen, room.zoom, ink_of),
      )
      ui.spacer()
    })
  })
}

fn face_pane(app: App, wear: Wear, room: Room) {
  shift = wear.pattern.shift_at(app.elapsed())
  shifted = Map.of_pairs(
    wear.face.snapshots[app.time_of_day()].map((pixel, shown) => (pixel.plus(shift), shown))
  )
  pane(
    figures.shorten("Face, shifted {shift}", room.columns),
    wear.face.value,
    room,
    pixel => gray.ink(shifted.get(pixel) else return picture.unlit),
  )
}

fn heat_pane(wear: Wear, total_minutes: Size, room: Room) {
  pane(
    "Wear: {wear.pattern.name}",
    wear.face.value,
    room,
    pixel => heat.ink(wear.amount_at(pixel), full_wear(total_minutes)),
  )
}

// Shows the face unshifted, since the pixels to look at would otherwise be out of sight.
fn rejection_pane(face: Face, reason: Rejection, room: Room) {
  title = figures.shorten("Face at {clock.format(reason.time)}", room.columns)
  pane(title, face, room, pixel => {
    shown = face.snapshots[reason.time].get(pixel) else return picture.unlit
    if face.screen.has(pixel.plus(reason.shift)) { gray.ink(shown) } else { pushed_off }
  })
}

fn explain_rejection(name: Str, reason: Rejection, has_picture: Bool) {
  why = "Pixel {reason.pixel} is lit at {clock.format(reason.time)}, and the shift {reason.shift} pushes it to {reason.pixel.plus(reason.shift)}, outside the round screen."
  key = if has_picture { "\n\nThe pixels that this shift pushes off are red." } else { "" }
  ui.column(width: :fill, gap: 1, () => {
    ui.label("Rejected: {name}", style: heading)
    figures.paragraph("{why}{key}")
  })
}

// A canvas just leaves out the rows that don't fit. A column would put an ellipsis over the last
// digit of the row above them.
fn sidebar(wear: Wear, total_minutes: Size) {
  ui.canvas(width: :fixed(sidebar_columns), (edit frame) => {
    frame.put(0, 0, "Hottest  Wear, min", heading)
    for rank, hot in wear.hottest().first_items(hottest_listed) {
      frame.put_row(0, 1 + rank, swatch("{hot.pixel}", hot.amount, total_minutes))
    }

    frame.put(0, legend_row, "Share of full wear", heading)
    for index, percent in legend_percents {
      amount = full_wear(total_minutes * percent / 100)
      frame.put_row(0, legend_row + 1 + index, swatch("{percent}%", amount, total_minutes))
    }
  })
}

fn swatch(name: Str, amount: Int, total_minutes: Size) -> List<tui.Run> {
  color = heat.ink(amount, full_wear(total_minutes)).color
  [
    tui.Run { text: "██ ", style: Style { color } },
    tui.Run { text: "{name.pad_end(7)}{whole_minutes(amount).with_commas().pad_start(8)}" },
  ]
}
