# Reviews

## 2027-01-09, at 99187c8
Two bugs, both in how the map is drawn. I found none in the rules, the grading or ending a lost day.

### Bugs
1. **On a 16-color terminal, the route is invisible, and some open lanes look like standing corn.**
   - Input: `TERM=xterm tmp/main --seed 3`, with COLORTERM and NO_COLOR unset. Press Space, Up, Up and Right. `TERM=screen` and `TERM=linux` do the same. Then press `c` and Space, and wait 8 seconds.
   - Right answer: five arrows that can be seen, and open lanes that differ from corn. NOTES.md has the map mark the route's remaining cells, clearly even without color. README.md says only that the game "looks best" in 256 colors.
   - What it did: it drew all five arrows bright red on bright red (SGR 91 on 101), which is also the color of bare ground. The clippings are the same. A lane with 4 to 10 seconds left (`,,`) is green on green (32 on 42), and so is about two thirds of the standing corn (`ΨΨ`). Both are plain green blocks, so the player can't tell which of them a visitor can walk through. Sprouts (` .`) are yellow on yellow. I read these colors back from tmux. With 256 colors, or with NO_COLOR, all of those show.
2. **In a preview, one small letter hides a dot that would fit beside it.** This one is cosmetic.
   - Input: Monday, seed 1. Press Enter, pause after tick 300, and press Up. Ada is watched, and her walk crosses (1, 8), where Bram will be.
   - Right answer: `b•`. NOTES.md says "A cell shows its small letters first, then the route's mark, then a dot, as far as they fit", and this cell has one letter and no mark.
   - What it did: it drew `b` and a blank, which leaves a gap in Ada's dots. The watched visitor's own letter loses its dot too.

### For the owner to decide
- **After `e`, the book grades visits that the player never saw.** This is the open question in NOTES.md, and it's the usual case: on 249 of 297 unsteered lost days, someone was inside when the line appeared. Pressing `e` on that tick gave a verdict other than the list's forecast on 76 of those days. A forecast leaves the mower out, but here it goes on cutting unseen. The page doesn't say that it played on. No day can be won this way, and the stars are dropped on trying again.
  - Tuesday, seed 7, Enter, and `e` after tick 731. Dev has been in for 10.1 seconds, with "no way out". The book says delighted at 36.0, and the heading gains a star.
  - Thursday, seed 0, Enter, and `e` after tick 990. Edie has been in for 32.0 seconds, and is forecast to be delighted at 43.2. The book says stranded at 60.0.

### What I tried
- 72 whole days (12 seeds for each day of the week) of random keys through a `Session`: steering, routes, Backspace, `c`, Tab, pauses, restarts, and `e` both before and after the day was lost. The screen and the book always matched the plain model, and nothing panicked.
- 360 unsteered days, pressing `e` on the first tick that each was lost, if it was.
- The built program in tmux: `e` three times over, in a pause, on the briefing and while the terminal was too small, and then trying again. Six kinds of terminal, NO_COLOR, bad options, and no terminal at all.
- The briefing and the book at 80 by 24, 81 by 25 and 101 by 40.

## 2027-01-09, at 0c031ab
No new bug. I looked where the review above didn't: winning, the real clock, signals and odd input. The code hasn't changed since, so its two bugs are still open.

### For the owner to decide
- **While drawing a route, one slip onto `q` throws the week away.** `q` is next to `w` and `a`. While you're mowing it only pauses, but those letters now draw legs in the pause, where it quits at once, as README.md says. Nothing is saved, so the stars are lost. The seed goes with the screen too, so a player who didn't note it can't get those mazes back.
  - Run `tmp/main` with no options, and press Space, `w`, `a` and `q`. It quits without asking, and prints nothing.
- **The game assumes a dark terminal, and README.md doesn't say so.** A delighted forecast, and "delighted" with its stars in the list and the book, are pure yellow on the terminal's own background. On white, that's a contrast of about 1.07 to 1, too faint to read. I read the color codes, and didn't look at a white terminal.
  - Run `TERM=xterm-256color COLORFGBG='0;15' tmp/main --seed 2`, press Space, and type `dddddssd`. Ada's `out at 32 :)` is sent as color 226, with no background.

### What I tried
- A whole week won in the built program, in real time and by routes alone, from seed 4294967295. Every book had the exact times of the same moves steered without routes. Each day's driving took within 0.3 seconds of its previews' sum. The stars survived a restart each morning and came to 50, and the next week began with seed 0 and no stars.
- Whether a maze can trap a player, since a lost day is replayed with the same one. The tests' autopilot won all 600 days that I tried (seeds 0 to 99), given up to 14 tries at each.
- 3,000 unsteered days (seeds 0 to 499). No two had the same maze. A mower that's left alone won 16% of Tuesdays, 8% of Mondays and under 1% of Saturdays.
- Gaps that README.md and NOTES.md name. Setting up 60,000 days never panicked. On 1,885 random routes, a leg was added just when it fit, and left the earlier legs alone. A visitor hid the preview's `@` on 43 of them.
- The clock, under Ctrl-Z, `bg` and `fg`, SIGSTOP, a terminal that's too small, floods of keys and mouse events, and a full route at 500 by 200. It kept its pace, and never jumped to catch up.
- SIGTERM, SIGHUP, SIGINT and SIGQUIT, which all put the terminal back, and closing the terminal, which ends the game.
- 90 seconds of random bytes into the built program, while resizing it from 0 by 0 up to 1000 by 300. Nothing crashed or hung.
