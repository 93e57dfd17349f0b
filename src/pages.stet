// The pages of words: the morning's briefing and the exit book.
import extra/term_ui as ui
import extra/tui { Run, Style }
import ./app { App }
import ./book { Entry }
import ./picture { verdict_style }
import ./roster { face, stars }
import ./ticks
import ./week

const bold = Style { bold: true }
const faint = Style { dim: true }

// On Saturday, this takes every row but the heading's and the last.
pub fn briefing(app: App) {
  day = app.day
  ui.styled_text([
    Run {
      text: "Your mower can't stop, and the corn grows back unless feet keep it down. "
        + "Keep each visitor lost for as long as they paid for, and then mow them a way OUT. "
        + "Anyone who sees the exit walks straight to it. The dots show where one of them will walk. "
        + "Their color says how they'd leave now, and a face grades their forecast: ",
    },
    verdict_run(:bored),
    Run { text: ", " },
    verdict_run(:delighted),
    Run { text: " or " },
    verdict_run(:stranded),
  ])

  ui.text(
    "In a pause, each steering key adds a leg to a route. Backspace takes one off, and c clears it. "
      + "The map previews it: → your way, × not reached, @ where you'll end, "
      + "and a small letter where each visitor will be."
  )

  ui.column(() => {
    for habit in day.habits() {
      is_new = habit == day.newcomer
      line = "{if is_new { "NEW" } else { "   " }} {habit.title.pad_end(11)} {habit.description}"
      ui.label(line, style: Style { bold: is_new })
    }
  })

  ui.label("Delight {day.quota} of today's {day.guests} guests.", style: bold)
}

fn verdict_run(verdict: book.Verdict) -> Run {
  Run {
    text: "{verdict.name} {face(verdict)}",
    style: Style { ..verdict_style(verdict), bold: true },
  }
}

// The whole of the day's book, and what comes of it.
pub fn exit_book(app: App) {
  entries = app.farm.maze.book()
  ui.column(() => {
    for entry in entries { book_line(entry) }
    if app.unseen_visits > 0 {
      visits = if app.unseen_visits == 1 { "visit" } else { "{app.unseen_visits} visits" }
      ui.label("The last {visits} finished unseen, with nobody steering.")
    }

    at_home = app.farm.maze.home_count()
    if at_home > 0 {
      ui.label("{at_home.with_noun("guest", "guests")} stayed home.")
    }
  })

  tally = "{week.delighted_count(entries)} delighted, and you needed {app.day.quota}."
  outcome = if not app.is_won() {
    "The farmer says to try {app.day.title} again."
  } else if app.day.next() is some(next) {
    "You're hired for {next.title}."
  } else {
    "That's the week, with {app.stars().with_noun("star", "stars")}. The farmer gives you the keys to the mower."
  }

  ui.text("{tally} {outcome}", style: bold)
}

// The last few lines of the book, for under the map.
pub fn latest_entries(app: App, count: Size) {
  entries = app.farm.maze.book()
  if entries.is_empty() and count > 0 { ui.label("The exit book is still blank.", style: faint) }
  for entry in entries.last_items(count) { book_line(entry) }
}

fn book_line(entry: Entry) {
  guest = entry.guest
  times = "{ticks.exact_seconds(entry.ticks).pad_start(4)}s of {ticks.seconds(guest.wish)}s"
  ui.styled_text(
    runs: [
      Run { text: "{guest.name.pad_end(4)} {times}  " },
      Run {
        text: "{entry.verdict().name.pad_end(9)} {stars(entry).pad_end(3)}",
        style: verdict_style(entry.verdict()),
      },
      Run { text: "  \"{remark(entry)}\"", style: Style { italic: true } },
    ],
    wraps: false,
  )
}

fn remark(entry: Entry) -> Str {
  remarks = match entry.verdict() {
    :bored => ["That was a corridor, not a maze.", "I hadn't even opened my map.", "Is that it?"]
    :delighted if entry.stars() == 3 => [
      "Perfectly, gloriously lost!",
      "A-maize-ing. Sorry.",
      "It's as if the corn knew.",
    ]
    :delighted => [
      "I swear the walls moved!",
      "Lovely. Who was that on the mower?",
      "We'll be back next year.",
    ]
    :stranded if entry.was_fetched => [
      "Rescued. In a wheelbarrow.",
      "I had started naming the crows.",
      "I live here now, I thought.",
    ]
    :stranded => ["I've missed my bus.", "It was fun at first.", "I never want to see corn again."]
  }

  remarks[entry.guest.name[0] % remarks.size]
}
