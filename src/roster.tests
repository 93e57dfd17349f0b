// The list of guests beside the map.
import ./book
import ./display { list_column }
import ./game { Game }
import ./player { Player }

test "two forecasts in the same second are told apart without color" {
  guest = book.Guest { name: "Ada", habit: :loner, wish: 400, arrival: 1 }
  (visit_ticks, label) = each(
    (Size(299), "out at 29 :|"),
    (300, "out at 30 :)"),
    (500, "out at 50 :)"),
    (501, "out at 50 :("),
  )
  var frame = Frame.new((width, 2))
  draw_outlook(edit frame, 0, :forecast(Entry { guest, ticks: visit_ticks }))
  expect frame.text().contains(label)
}

// No route lasts 25 seconds, and no real guest wants less than 30.
test "there's room for a guest who comes in and is delighted during one route" {
  guest = book.Guest { name: "Bram", habit: :right_wall, wish: 300, arrival: 18 }
  var frame = Frame.new((width, 2))
  draw_arriving(edit frame, 0, guest, 0, :out(Entry { guest, ticks: 225 }))
  expect frame.text().lines() == [" Bram right wall   0/30s", " in 2s 22.5s delighted *"]
}

test "the roster shows who's coming and who's inside, and Tab picks whose walk is dotted" {
  var player = Player.mowing(:monday)
  expect player.shows("s, in 3s") and not player.shows("•")
  player.wait(5s)
  expect player.shows("►Ada  left wall    2/") and player.shows("•")

  player.wait(24s)
  first = player.app.watched()
  player.press("\t")
  expect player.app.watched() != first
  player.press("\t")
  expect player.app.watched() == first
}

test "the list says when someone will be out, once the mower has cut them a way" {
  var game = Game.new(:monday, 1)
  for _ in 0..200 { game.tick() }
  expect game.player.as_drawn().words(3, list_column) == "■■■──════ no way out :("
  for _ in 0..50 { game.tick() }
  expect game.player.as_drawn().words(3, list_column) == "■■■──════ out at 40 :)"
}
