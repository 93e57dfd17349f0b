// Nothing is saved, so leaving in the middle of a day takes two different keys.
import ./player { Player }

const question = " Quit? The week isn't saved. Press y to quit, or carry on."

fn Player.last_row(edit self) -> Text { @look().text(23, 0, 80).trim_end() }

fn Player.expect_nothing_from(edit self, keys: Str) {
  screen = @screen()
  app = @app
  @press(keys)
  expect not @session.has_quit() and @app == app and @screen() == screen
}

test "in a pause, q only asks, and y quits while it does" {
  var player = Player.at_briefing(:monday, 3)
  player.press(" waq")
  expect not player.session.has_quit() and player.last_row() == question
  expect player.app.phase == :paused and player.app.route.legs == 2
  player.expect_nothing_from("Q")

  player.press("a")
  expect player.app.route.legs == 3 and player.last_row().starts_with(" Paused")
  player.expect_nothing_from("y")
  player.press("qY")
  expect player.session.has_quit()
}

test "while mowing, q pauses and asks, and Space takes the question away" {
  var player = Player.at_briefing(:monday, 3)
  player.press("\r")
  player.wait(2s)
  player.press("q")
  player.wait(1s)
  expect player.app.phase == :paused and player.last_row() == question

  player.press(" ")
  expect player.app.phase == :mowing and player.app.farm.maze.now == 20
  expect player.last_row().contains("steer")
  player.expect_nothing_from("y")
  player.press(" ")
  expect player.last_row().starts_with(" Paused")
}

test "on a briefing and on the exit book, one q quits" {
  var player = Player.at_briefing(:monday, 3)
  if each(false, true) {
    player.press("\r")
    while player.app.phase is :mowing { player.app.tick() }
  }

  player.expect_nothing_from("y")
  player.press("q")
  expect player.session.has_quit()
}
