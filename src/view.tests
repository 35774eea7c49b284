// A Session runs the view with no terminal.
import ./fixtures { booked }

test "the screen lists the appointments" {
  var app = App.new(booked(["02-08 09:30"])), session = ui.Session.new((80, 24))
  frame = session.render((edit provider) => with ui.View = edit provider { show(edit app) })
  expect frame.text().contains("A1  Mon 8 Feb 09:30  Visitor 1")
}
