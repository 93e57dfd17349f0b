import ./book

test "two forecasts in the same second are told apart without color" {
  guest = book.Guest { name: "Ada", habit: :loner, wish: 400, arrival: 1 }
  (visit_ticks, label) = each(
    (Size(299), "out at 29 :|"),
    (300, "out at 30 :)"),
    (500, "out at 50 :)"),
    (501, "out at 50 :("),
  )
  var frame = Frame.new((width, 2))
  draw_outlook(edit frame, 0, :forecast(Entry { guest, ticks: visit_ticks }))
  expect frame.text().contains(label)
}

// No route lasts 25 seconds, and no real guest wants less than 30.
test "there's room for a guest who comes in and is delighted during one route" {
  guest = book.Guest { name: "Bram", habit: :right_wall, wish: 300, arrival: 18 }
  var frame = Frame.new((width, 2))
  draw_arriving(edit frame, 0, guest, 0)
  draw_outlook(edit frame, 1, :out(Entry { guest, ticks: 225 }))
  expect frame.text().lines() == [" Bram right wall   0/30s", " in 2s 22.5s delighted *"]
}
