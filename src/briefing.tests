// What the briefing says, and that it fits.
import ./player { Player }
import ./screen_checks { expect_colored_verdicts }

test "each briefing fits, and the day waits for Enter" {
  day = each(Day.all)
  var player = Player.at_briefing(day)
  player.wait(1s)
  screen = player.screen()
  expect screen.contains(day.newcomer.description) and screen.contains("start the mower")
  expect not screen.contains("…") and player.now() == 0
}

test "each briefing gives the quota, the colors, and the habit of everyone who's coming" {
  day = each(Day.all)
  var player = Player.at_briefing(day)
  screen = player.as_drawn()
  lines = List.filled_by(24, row => screen.words(row, 1, 79))
  guests = player.app.farm.maze.visits.map(visit => visit.guest)
  expect lines.has("Delight {day.quota} of today's {guests.size} guests.")

  legend = lines.find_where(line => line.contains("Their color")) else panic("there's no legend")
  expect expect_colored_verdicts(screen, legend, legend + 2) == 3
  expect lines[legend..legend + 2].join(" ").contains("bored :|, delighted :) or stranded :(")

  for guest in guests {
    line = match guest.habit {
      :left_wall => "left wall keeps a hand on the left wall"
      :right_wall => "right wall keeps a hand on the right wall"
      :chaser => "chaser runs after anyone in sight"
      :strider => "strider takes the longest lane"
      :loner => "loner turns away from other people"
      :explorer => "explorer takes the most overgrown lane"
    }

    expect lines.has(if guest.habit == day.newcomer { "NEW {line}" } else { line })
  }
}

test "each briefing, and the help line in a pause, explain the keys" {
  var player = Player.at_briefing(each(Day.all))
  briefing = player.screen().replace("│", " ").words().list().join(" ")
  for words in [
    "steering key adds a leg",
    "Backspace takes one off",
    "c clears it",
    "pause and plan",
  ] {
    expect briefing.contains(words)
  }

  expect briefing.starts_with("MOWING THE LIVING MAZE") and briefing.contains("q quit")
  expect player.frame().runs()[23].all(run => run.text.is_blank())
  player.press(" ")
  expect player.screen().lines()[23]
    == " Paused  Arrows draw  Bksp undo  c clear  Space go  Tab watch  r restart  q quit"
}

test "the steering help waits until the briefing is over" {
  var player = Player.at_briefing(each(Day.all))
  player.session.resize(each((80, 24), (131, 50)))
  expect not player.shows("WASD")
  player.press("\r")
  expect player.shows("WASD")
}
