// A Session runs the view with no terminal.

test "every place is on the screen" {
  var session = ui.Session.new((80, 24))
  frame = session.render((edit provider) => with ui.View = edit provider { show() })
  for place in Place.all { expect frame.text().contains(place.title) }
}
