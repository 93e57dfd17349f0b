// Shows the exit book: its last lines under the map, and the page that closes each day.
import extra/term_ui as ui
import extra/tui { Run, Style }
import ./app { App }
import ./book { Entry }
import ./paint { faint, verdict_style, verdict_with_stars }
import ./ticks
import ./week

// The whole of the day's book, and what comes of it.
pub fn page(app: App) {
  entries = app.farm.maze.book()
  ui.column(() => {
    for entry in entries { book_line(entry) }
    if app.unseen_visits > 0 {
      visits = if app.unseen_visits == 1 { "visit" } else { "{app.unseen_visits} visits" }
      ui.label("The last {visits} finished unseen, with nobody steering.")
    }

    at_home = app.farm.maze.home_count()
    if at_home > 0 {
      ui.label("{at_home.with_noun("guest", "guests")} stayed home.")
    }
  })

  tally = "{week.delighted_count(entries)} delighted, and you needed {app.day.quota}."
  outcome = if not app.is_won() {
    "The farmer says to try {app.day.title} again."
  } else if app.day.next() is some(next) {
    "You're hired for {next.title}."
  } else {
    "That's the week, with {app.stars().with_noun("star", "stars")}. The farmer gives you the keys to the mower."
  }

  ui.text("{tally} {outcome}", style: Style { bold: true })
}

// The last few lines of the book, for under the map.
pub fn latest_entries(app: App, count: Size) {
  entries = app.farm.maze.book()
  if entries.is_empty() and count > 0 { ui.label("The exit book is still blank.", style: faint) }
  for entry in entries.last_items(count) { book_line(entry) }
}

fn book_line(entry: Entry) {
  guest = entry.guest
  times = "{ticks.exact_seconds(entry.ticks).pad_start(4)}s of {ticks.seconds(guest.wish)}s"
  ui.styled_text(
    runs: [
      Run { text: "{guest.name.pad_end(4)} {times}  " },
      Run { text: verdict_with_stars(entry).pad_end(13), style: verdict_style(entry.verdict()) },
      Run { text: "  \"{remark(entry)}\"", style: Style { italic: true } },
    ],
    wraps: false,
  )
}

fn remark(entry: Entry) -> Str {
  remarks = match entry.verdict() {
    :bored => ["That was a corridor, not a maze.", "I hadn't even opened my map.", "Is that it?"]
    :delighted if entry.stars() == 3 => [
      "Perfectly, gloriously lost!",
      "A-maize-ing. Sorry.",
      "It's as if the corn knew.",
    ]
    :delighted => [
      "I swear the walls moved!",
      "Lovely. Who was that on the mower?",
      "We'll be back next year.",
    ]
    :stranded if entry.was_fetched => [
      "Rescued. In a wheelbarrow.",
      "I had started naming the crows.",
      "I live here now, I thought.",
    ]
    :stranded => ["I've missed my bus.", "It was fun at first.", "I never want to see corn again."]
  }

  remarks[entry.guest.name[0] % remarks.size]
}
