// A Session runs the view with no terminal.
import ./helpers { small_cross }

test "the screen counts the seedlings" {
  var app = App.new(small_cross()), session = ui.Session.new((40, 10))
  frame = session.render((edit provider) => with ui.View = edit provider { show(edit app) })
  expect frame.text().contains("7 seedlings")
}
