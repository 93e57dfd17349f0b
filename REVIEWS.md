# Reviews

## 2027-01-09, at 99187c8
Two bugs, both in how the map is drawn. I found none in the rules, the grading or ending a lost day.

### Bugs
1. **On a 16-color terminal, the route is invisible, and some open lanes look like standing corn.**
   - Input: `TERM=xterm tmp/main --seed 3`, with COLORTERM and NO_COLOR unset. Press Space, Up, Up and Right. `TERM=screen` and `TERM=linux` do the same. Then press `c` and Space, and wait 8 seconds.
   - Right answer: five arrows that can be seen, and open lanes that differ from corn. NOTES.md has the map mark the route's remaining cells, clearly even without color. README.md says only that the game "looks best" in 256 colors.
   - What it did: it drew all five arrows bright red on bright red (SGR 91 on 101), which is also the color of bare ground. The clippings are the same. A lane with 4 to 10 seconds left (`,,`) is green on green (32 on 42), and so is about two thirds of the standing corn (`ΨΨ`). Both are plain green blocks, so the player can't tell which of them a visitor can walk through. Sprouts (` .`) are yellow on yellow. I read these colors back from tmux. With 256 colors, or with NO_COLOR, all of those show.
2. **In a preview, one small letter hides a dot that would fit beside it.** This one is cosmetic.
   - Input: Monday, seed 1. Press Enter, pause after tick 300, and press Up. Ada is watched, and her walk crosses (1, 8), where Bram will be.
   - Right answer: `b•`. NOTES.md says "A cell shows its small letters first, then the route's mark, then a dot, as far as they fit", and this cell has one letter and no mark.
   - What it did: it drew `b` and a blank, which leaves a gap in Ada's dots. The watched visitor's own letter loses its dot too.

### For the owner to decide
- **After `e`, the book grades visits that the player never saw.** This is the open question in NOTES.md, and it's the usual case: on 249 of 297 unsteered lost days, someone was inside when the line appeared. Pressing `e` on that tick gave a verdict other than the list's forecast on 76 of those days. A forecast leaves the mower out, but here it goes on cutting unseen. The page doesn't say that it played on. No day can be won this way, and the stars are dropped on trying again.
  - Tuesday, seed 7, Enter, and `e` after tick 731. Dev has been in for 10.1 seconds, with "no way out". The book says delighted at 36.0, and the heading gains a star.
  - Thursday, seed 0, Enter, and `e` after tick 990. Edie has been in for 32.0 seconds, and is forecast to be delighted at 43.2. The book says stranded at 60.0.

### What I tried
- 72 whole days (12 seeds for each day of the week) of random keys through a `Session`: steering, routes, Backspace, `c`, Tab, pauses, restarts, and `e` both before and after the day was lost. The screen and the book always matched the plain model, and nothing panicked.
- 360 unsteered days, pressing `e` on the first tick that each was lost, if it was.
- The built program in tmux: `e` three times over, in a pause, on the briefing and while the terminal was too small, and then trying again. Six kinds of terminal, NO_COLOR, bad options, and no terminal at all.
- The briefing and the book at 80 by 24, 81 by 25 and 101 by 40.
