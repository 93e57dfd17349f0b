// The page that opens each day.
import extra/term_ui as ui
import extra/tui { Run, Style }
import ./book { Verdict }
import ./paint { face, verdict_style }
import ./week { Day }

// On Saturday, this takes every row but the heading's and the last.
pub fn page(day: Day) {
  ui.styled_text([
    Run {
      text: "Your mower can't stop, and the corn grows back unless feet keep it down. "
        + "Keep each visitor lost for as long as they paid for, and then mow them a way OUT. "
        + "Anyone who sees the exit walks straight to it. The dots show where one of them will walk. "
        + "Their color says how they'd leave now, and a face grades their forecast: ",
    },
    verdict_run(:bored),
    Run { text: ", " },
    verdict_run(:delighted),
    Run { text: " or " },
    verdict_run(:stranded),
  ])

  ui.text(
    "In a pause, each steering key adds a leg to a route. Backspace takes one off, and c clears it. "
      + "The map previews it: → your way, × not reached, @ where you'll end, "
      + "and a small letter where each visitor will be."
  )

  ui.column(() => {
    for habit in day.habits() {
      is_new = habit == day.newcomer
      line = "{if is_new { "NEW" } else { "   " }} {habit.title.pad_end(11)} {habit.description}"
      ui.label(line, style: Style { bold: is_new })
    }
  })

  ui.label("Delight {day.quota} of today's {day.guests} guests.", style: Style { bold: true })
}

fn verdict_run(verdict: Verdict) -> Run {
  Run {
    text: "{verdict.name} {face(verdict)}",
    style: Style { ..verdict_style(verdict), bold: true },
  }
}
