// Compares runs of keys, beats and edits to the file with a model of what they should do.
import system { FakeDisk }
import ../helpers { app_of }
import ./preview { Preview, down, escape, left, right, save_design, without_dimming }

with Fs, Disk, FileInfo = FakeDisk.new()

pub type Action =
  | pause
  | faster
  | slower
  | back
  | forward
  | next_pattern
  | worst
  | crowded
  | start
  | end
  | reload
  | view
  | wait

table keys_for(action: Action) -> Str {
  :pause        => " "
  :faster       => "+"
  :slower       => "-"
  :back         => left
  :forward      => right
  :next_pattern => down
  :worst        => "w"
  :crowded      => "n"
  :start        => "s"
  :end          => "e"
  :reload       => "r"
  :view         => "b"
  :wait         => ""
}

test "whatever keys are pressed, the wear is what a minute-by-minute run leaves" (
  actions: [Action; 12],
) {
  text = "screen 9\nhand minute at 4,4 length 3 brightness 33%\nicon at 3,4 during 23:00-01:00\n###\ndim to 50% during 00:03-07:00"
  save_design(text)
  var preview = Preview.new(text)
  for action in actions {
    _ = preview.press(keys_for(action))
    _ = preview.wait(100ms)
  }

  is_undimmed = actions.count(action => action == :view) % 2 == 1
  var slow = app_of(if is_undimmed { without_dimming(text) } else { text }, 2)
  for minute in 1..=preview.app.elapsed() { slow.jump_to(minute) }
  expect preview.app.comparison == slow.comparison
}

const first_edition = """
  screen 7
  limit 0%
  icon at 3,3 during 00:00-00:02
    #
  icon at 2,3 brightness 60% during 09:00-09:01
    ##
  pattern mine every 2: 0,1
  pattern hop every 7: 0,0 1,1
  """

const second_edition = """
  screen 9
  limit 2%
  icon at 4,4
    #
  icon at 4,2 during 23:59-00:01
    #
  dim to 90% during 12:00-13:00
  icon at 3,5 brightness 75% during 00:05-00:06
    ##
  pattern hop every 3: 1,0 0,0
  """

// Two designs, with what a model has to know about them in either view. `hop` is the last pattern
// of both.
pub table Edition | text: Str      | patterns: Str                      | worst: Int | stretches: (Int, Int) {
  first           | first_edition  | "still sway orbit wander mine hop" | 540        | (0, 540)
  second          | second_edition | "still sway orbit wander hop"      | 5          | (5, 1439)
}

pub type Step = press(Action) | save(Edition) | save_broken | watch_last

// What README.md and NOTES.md say that the keys do, in a run of two days.
data Model {
  edition: Edition = :first,
  on_disk: Edition? = :first,
  minute: Int = 0,
  speed: Int = 2,
  is_paused: Bool = false,
  watched: Int = 0,
  is_undimmed: Bool = false,
}

fn Model.names(self) -> List<Str> { @edition.patterns.words().list() }

fn Model.jump(edit self, minute: Int) { (@minute, @is_paused) = (minute.clamp(0, 2880), true) }

fn Model.press(edit self, action: Action) {
  midnight = if @minute < 1440 { 0 } else { 1440 }
  (early, late) = (midnight + @edition.stretches.0, midnight + @edition.stretches.1)
  match action {
    :pause if @minute == 2880 => (@minute, @is_paused) = (0, false)
    :pause => @is_paused = not @is_paused
    :faster => @speed = min(@speed + 1, 4)
    :slower => @speed = max(@speed - 1, 0)
    :back => @jump(@minute - 1)
    :forward => @jump(@minute + 1)
    :next_pattern => @watched = min(@watched + 1, @names().size - 1)
    :worst => @jump(midnight + @edition.worst)
    :crowded => @jump(if early <= @minute < late { late } else { early })
    :start => @jump(0)
    :end => @jump(2880)
    :reload => if @on_disk is some(saved) {
      @watched = saved.patterns.words().list().find(@names()[@watched]) else 0
      @edition = saved
    }
    :view => @is_undimmed = not @is_undimmed
    :wait => if not @is_paused { @minute = min(@minute + [1, 1, 3, 18, 72][@speed], 2880) }
  }
}

pub fn expect_model_agrees(steps: [Step]) {
  save_design(Edition.first.text)
  var preview = Preview.new(Edition.first.text), model = Model {}
  for step in steps {
    match step {
      :save(edition) => {
        save_design(edition.text)
        model.on_disk = edition
      }
      :save_broken => {
        save_design("{Edition.second.text}\nicon at 0,0\n#")
        model.on_disk = none
      }
      :watch_last => {
        _ = preview.press(down.repeat(5))
        model.watched = model.names().size - 1
      }
      :press(action) => {
        // Missed beats are skipped, so a second in one go is one beat at any speed.
        if action == :wait { preview.session.advance(1s) }
        is_refused = preview.press(keys_for(action)).contains("Not reloaded")
        expect is_refused == (action == :reload and model.on_disk is none)
        if is_refused { _ = preview.press(escape) }
        model.press(action)
      }
    }

    app = preview.app
    expect (app.elapsed(), Int(app.speed), app.is_paused)
      == (model.minute, model.speed, model.is_paused)
    expect preview.press("").contains("▸ {model.names()[model.watched]}")
    expect preview.press("").contains("undimmed") == model.is_undimmed
  }

  text = model.edition.text
  var fresh = app_of(if model.is_undimmed { without_dimming(text) } else { text }, 2)
  fresh.jump_to(model.minute)
  expect preview.app.comparison == fresh.comparison and preview.app.crowding == fresh.crowding
}

test "keys, beats and edits to the file do what a model says" (steps: [Step; 16]) {
  expect_model_agrees(steps)
}

test "n, w and a step stay on the second day, before and after a reload" {
  expect_model_agrees([
    :press(:end),
    :press(:crowded),
    :press(:crowded),
    :save(:second),
    :press(:reload),
    :press(:crowded),
    :press(:forward),
    :press(:worst),
  ])
}
