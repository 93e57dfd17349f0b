import ./book

test "two forecasts in the same second are told apart without color" {
  guest = book.Guest { name: "Ada", habit: :loner, wish: 400, arrival: 1 }
  (visit_ticks, label) = each(
    (Size(299), "out at 29 :|"),
    (300, "out at 30 :)"),
    (500, "out at 50 :)"),
    (501, "out at 50 :("),
  )
  var frame = Frame.new((width, 2))
  draw_inside(edit frame, 0, 0, Entry { guest, ticks: visit_ticks })
  expect frame.text().contains(label)
}
