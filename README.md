# Mowing the Living Maze

This is a game for the terminal. You drive a mower that can't stop, through corn that grows back unless feet keep it down. Each visitor has paid to be lost for a certain time. Your job is to keep them wandering until then, and mow them a way out, without letting everyone else out too.

## Running it
    stet build
    tmp/main

That starts a new week on Monday. To play a maze again, give its seed and day, as in `tmp/main --seed 3 --day friday`. The seed is at the top right of the screen.

The game needs 80 columns by 24 rows, and looks best in 256 colors. You can also play it in 16 or with NO_COLOR, on a dark terminal or a light one. It saves nothing.

## Your first day
Run `tmp/main --seed 2`. Press Space to leave the briefing with the game paused, and type `dddddssd`. That draws a route for the mower, and the screen shows how it will turn out:

```text
 MOWING THE LIVING MAZE  Monday  Delighted 0/2  Stars 0                   seed 2
 ╔══════════════════════════════════════════════════╗    PREVIEW: at route's end
INa     ΨΨ . . . . . . .ΨΨ . . . . . . . . . . . . .║    Ada  left wall    0/40s
 ║ΨΨ▓▓  ▓▓ .▓▓ΨΨ▓▓ .▓▓ .▓▓ .▓▓ΨΨ▓▓ΨΨ▓▓ΨΨ▓▓ .▓▓ΨΨ▓▓ΨΨ║    in 3s      out at 32 :)
 ║      ΨΨ .ΨΨ .ΨΨ .ΨΨ .ΨΨ . . .ΨΨ . . .ΨΨ . . . . .║
 ║  ▓▓ΨΨ▓▓ .▓▓ .▓▓ .▓▓ΨΨ▓▓ΨΨ▓▓ .▓▓ΨΨ▓▓ .▓▓ΨΨ▓▓ΨΨ▓▓ .║    Bram left wall
 ║  ΨΨ . . . . .ΨΨ . . . . . . . . . . .ΨΨ . . . . .║    wants 40s, in 28s
 ║  ▓▓ΨΨ▓▓ΨΨ▓▓ .▓▓ΨΨ▓▓ΨΨ▓▓ΨΨ▓▓ΨΨ▓▓ΨΨ▓▓ .▓▓ .▓▓ΨΨ▓▓ .║
 ║          ΨΨ . . . . .ΨΨ      ΨΨ . . .ΨΨ .ΨΨ .ΨΨ .║    Cleo left wall
 ║ΨΨ▓▓ΨΨ▓▓  ▓▓ΨΨ▓▓ΨΨ▓▓ .▓▓  ▓▓  ▓▓ΨΨ▓▓ΨΨ▓▓ .▓▓ .▓▓ .║    wants 45s, in 53s
 ║  ΨΨ      ΨΨ . . . . .ΨΨ►►Ψ→ → → → → →Ψ→ →Ψ→ → . .║
 ║  ▓▓  ▓▓ΨΨ▓▓ΨΨ▓▓ΨΨ▓▓ΨΨ▓▓  ▓▓ΨΨ▓▓ΨΨ▓▓  ▓▓  ▓▓ ↓▓▓ΨΨ║
 ║      ΨΨ                  ΨΨ . . .ΨΨ      ΨΨ ↓ΨΨ .║
 ║  ▓▓ΨΨ▓▓ΨΨ▓▓  ▓▓ΨΨ▓▓ΨΨ▓▓ΨΨ▓▓ .▓▓ .▓▓ΨΨ▓▓ΨΨ▓▓ ↓▓▓ .║
 ║  ΨΨ          ΨΨ .ΨΨ . . . . .ΨΨ . . . . .ΨΨ ↓Ψ→ @OUT
 ║  ▓▓ΨΨ▓▓  ▓▓ΨΨ▓▓ .▓▓ .▓▓ΨΨ▓▓ .▓▓ΨΨ▓▓ΨΨ▓▓ .▓▓ .▓▓ .║
 ║      ΨΨ  ΨΨ . . . . .ΨΨ .ΨΨ . . . . .ΨΨ .ΨΨ .ΨΨ .║
 ║ΨΨ▓▓  ▓▓  ▓▓ .▓▓ΨΨ▓▓ΨΨ▓▓ .▓▓ΨΨ▓▓ΨΨ▓▓ .▓▓ΨΨ▓▓ .▓▓ .║
 ║          ΨΨ . . . . . . . . . . .ΨΨ . . . . . . .║
 ╚══════════════════════════════════════════════════╝
 The exit book is still blank.

 Route: 8 legs. It ends after 3.6s.
 Paused  Arrows draw  Bksp undo  c clear  Space go  Tab watch  r restart  q quit
```

The mower is `►►`, and it will follow the arrows to the `@`. By then Ada will have come in, and be at the `a`. The list says that she wants to be lost for 40 seconds, and that with these cuts she'd be out at 32, which is close enough to delight her.

Press Space to drive the route. The game pauses again after 3.6 seconds, and dots show where Ada will walk. Now draw another route, or press Space and steer by hand. Keep an eye on her forecast, since the corn grows and every cut can change it. If you delight two of the three guests, you're hired for Tuesday.

## How to play
| Key | What it does |
|-|-|
| Arrows, WASD or HJKL | They turn the mower at the next crossing, or turn it back now. In a pause, they add a leg to the route. |
| Backspace, `c` | In a pause, Backspace takes off the last leg, and `c` clears the route. |
| Space | It pauses, even from a briefing, or resumes. |
| Tab | It shows another visitor's walk. |
| `r` | In a pause, it restarts the day. |
| `e` | It ends a day that's already lost, and opens the exit book. |
| Enter | It leaves a briefing, a pause or the exit book. |
| `q` | It quits. While you're mowing or paused, it pauses and asks first, and `y` quits. |

Letters work in either case.

**The corn.** You can cut `ΨΨ`, but never `▓▓`. A mown cell closes after 40 seconds, and a trodden one after 15, and it sprouts as it goes. Let the corn pen in someone who's early, or guard a lane with the mower, which people won't pass.

**The visitors.** A visitor is a capital letter, with a `+` if others share their cell. Each turns by a habit, which the briefing explains, but anyone who sees the exit down a straight lane heads for it. They're blue while getting out would leave them bored, yellow while they'd be delighted, and pink once they're stranded. A visit within a quarter of their wish delights them and earns a star. Within an eighth it earns two, and within a twentieth, three.

**The list.** It has each visitor's clock, and a forecast of when they'd get out if the mower vanished now. A face says whether that would leave them bored `:|`, delighted `:)` or stranded `:(`.

**Routes.** A route has up to 40 legs, each to the next crossing. The game pauses when the mower arrives or someone is in its way, and you can steer to take over sooner. While there's a route, the line under the map says how it will end, and the list gives the forecasts that will hold then. The map stays in the present. Arrows mark the rest of the route, `×` a part that won't be reached, `@` where the mower will be, and a small letter where each visitor will be.

**The week.** Delight the day's quota to go on, from Monday to Saturday. Each day brings a new habit. Once too many guests are bored or stranded for the quota to be met, a line under the map says so, and you can mow on or press `e`. If you press it, guests who haven't come yet stay home, and those inside finish their visits unseen, as if you'd stopped steering.

## What's proved
The compiler proves these for any maze and guests, however you play. They're about the game behind the screen, which counts time in ticks. `stet prove --list-claims` gives the exact words.

- Corn never closes on a visitor or on the mower. Apart from the gates, a cell that nobody is on for 600 ticks, which is a minute, is corn by then.
- The mower moves at least every third tick, stays on the lanes, and never shares a cell with a visitor.
- Visitors choose their steps only by their habit and what they can see, and never step into corn.
- Everyone who comes in gets out or is fetched by the farmer. They then have one line in the book, whose verdict and stars go by the exact ticks of their visit.
- You go on to the next day just when you've delighted the quota. You can only end a day early once it's called lost, and by then nothing but starting again could win it.
- A preview comes true. If you resume, and don't steer or end the day, the game stops on the tick that it gives, with the same mower, corn, visitors, book and forecasts.
- Drawing a route and rubbing it out changes nothing in the day.
- A tick never crashes or hangs, and nor does ending a lost day. That isn't proved of setting up a day, drawing a route or drawing the screen, and the rules above hold as long as those finish.

## What's only tested
`stet test --scripts` runs the tests.

- Whole days of random play are compared with a plain model of the game. That checks steering, the exact times for mowing and regrowth, how habits break ties, how legs are added and taken off, what the forecasts predict, and how a day that's ended early plays out.
- Everything on the screen is only tested, including a preview's marks and dots. The tests read it back and compare it with the model, and work out whether its colors can be read on three kinds of terminal.
- The keys, the options and the real clock are only tested, and so are the first maze, the guest list, the numbers in the quotas, the order of the book and carrying stars from day to day.
- The game's balance is tested on one week, in which an autopilot delights most guests and a mower that's left alone delights few.

NOTES.md has the finer rules, and AGENTS.md shows a programmer around the code.
