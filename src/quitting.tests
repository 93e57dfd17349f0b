// Nothing is saved, so leaving in the middle of a day takes two different keys.
import random
import ./player { Player, backspace, down, left, right, up }

const question = " Quit? The week isn't saved. Press y to quit, or carry on."

fn Player.last_row(edit self) -> Text { @on_terminal().text(23, 0, 80).trim_end() }

test "in a pause, q only asks, and y quits while it does" {
  var player = Player.at_briefing(:monday, 3)
  player.press(" waq")
  expect not player.session.has_quit() and player.last_row() == question
  expect player.app.phase == :paused and player.app.route.legs == 2
  player.expect_nothing_from("Q")

  player.press("a")
  expect player.app.route.legs == 3 and player.last_row().starts_with(" Paused")
  player.expect_nothing_from("y")
  player.press("qY")
  expect player.session.has_quit()
}

test "while mowing, q pauses and asks, and Space takes the question away" {
  var player = Player.mowing(:monday, 3)
  player.wait(2s)
  player.press("q")
  player.wait(1s)
  expect player.app.phase == :paused and player.last_row() == question

  player.press(" ")
  expect player.app.phase == :mowing and player.now() == 20
  expect player.last_row().contains("steer")
  player.expect_nothing_from("y")
  player.press(" ")
  expect player.last_row().starts_with(" Paused")
}

test "on a briefing and on the exit book, one q quits" {
  var player = Player.at_briefing(:monday, 3)
  if each(false, true) {
    player.press("\r")
    player.mow_until_closed()
  }

  player.expect_nothing_from("y")
  player.press("q")
  expect player.session.has_quit()
}

// Every key that a pause uses, besides q and y.
const pause_keys = [
  "w",
  "a",
  "S",
  "d",
  "h",
  "j",
  "k",
  "L",
  up,
  down,
  right,
  left,
  backspace,
  "\x08",
  "c",
  " ",
  "\r",
  "\t",
  "e",
  "r",
]

test "each of the pause's other keys takes the question away, and does its usual job" {
  // The day is lost on tick 448, so e only ends it at the later of these.
  var unasked = Player.mowing(:monday, 7)
  unasked.mow_until(each(290, 450))
  unasked.press(" w")
  for key in pause_keys {
    var usual = copy unasked, asked = copy unasked
    usual.press(key)
    asked.press("q{key}")
    expect not asked.session.has_quit() and asked.app == usual.app
    expect asked.screen() == usual.screen()
    asked.expect_nothing_from("y")
  }
}

type Step = q | y | pause_key | unused_key | wait | resize

fn Player.do_step(edit self, step: Step, has_room: Bool, edit rng: random.Rng) {
  match step {
    :q => @press(["q", "Q"][rng.below(2)])
    :y => @press(["y", "Y"][rng.below(2)])
    :pause_key => @press(pause_keys[rng.below(pause_keys.size)])
    :unused_key => @press("n")
    :wait => @wait(300ms)
    :resize => @session.resize((if has_room { 79 } else { 80 }, 24))
  }
}

test "with the maze in view, nothing quits but y in answer to q" (is_lost: Bool, seed: u32) {
  set_time_limit(120s)
  var player = Player.mowing(:monday, 7), rng = random.new(seed)
  while is_lost and not player.app.is_out_of_reach() { player.app.tick() }

  var is_asking = false, has_room = true
  for _ in 0..60 {
    step = Step.all[rng.below(Step.all.size)]
    shows_maze = has_room and player.app.phase is :mowing | :paused
    var later = copy player
    later.do_step(step, has_room, edit rng)
    expect later.session.has_quit()
      == if shows_maze { is_asking and step is :y } else { step is :q }

    // It goes on as if a key that quit hadn't been pressed.
    if later.session.has_quit() { continue }
    player = later
    if step is :resize { has_room = not has_room }
    if shows_maze and step is :q | :pause_key { is_asking = step is :q }
    expect (player.last_row() == question) == (is_asking and has_room)
    expect not is_asking or player.app.phase == :paused
  }
}

test "a terminal that's too small says so, and q quits at once" {
  var player = Player.mowing(:monday)
  player.session.resize((79, 24))
  expect player.shows("needs 80 columns and 24 rows")
  player.press("q")
  expect player.session.has_quit()
}
