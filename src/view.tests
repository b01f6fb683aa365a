test "the terminal shows the round screen and the keys" {
  var app = App.new(), session = ui.Session.new((80, 24))
  frame = session.render((edit provider) => with ui.View = edit provider { show(edit app) })
  expect frame.text().contains("▄") and frame.text().contains("quit")
}
