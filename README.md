# Mowing the Living Maze

A game for the terminal. You drive a mower that can't stop, through corn that grows back unless feet keep it down. Each visitor has paid to be lost for a certain time. Keep them wandering until then, and mow them a way out, without letting everyone else out too.

    stet build
    tmp/main                          # a new week
    tmp/main --seed 3 --day friday    # a maze that you can play again

It needs 80 columns by 24 rows, and looks best in 256 colors. It saves nothing.

| Key | What it does |
|-|-|
| Arrows, WASD or HJKL | Turn at the next crossing, or turn back now |
| Tab | Show another visitor's route |
| Space | Pause. From there, `r` restarts the day |
| Enter | Leave a briefing or the exit book |
| `q` | Quit. While you're mowing, the first press only pauses |

## How to play
- A mown cell closes after 40 seconds, and a trodden one after 15. It turns greener as it goes.
- A visitor is a letter. They're blue while getting out would leave them **bored**, yellow while they'd be **delighted**, and pink once they're **stranded**. Delight is a visit within a quarter of their wish, and earns up to three stars.
- Each has a habit: left wall, right wall, chaser, strider, loner or explorer. The briefing explains them. Anyone who can see the exit down a straight lane heads for it.
- The list beside the map has each visitor's clock, and when they'd get out if the mower vanished now. Watch it change as you cut.
- Delight the day's quota to go on, from Monday to Saturday. Each day brings a new habit.

Let the corn pen in someone who's early. People won't pass the mower, so you can also guard a lane with it.

## What's proved
- Corn never closes on a visitor or on the mower.
- A cell that nobody is on gets a tick closer to closing on every tick, and never has more than 600 to go. A tick is a tenth of a second.
- The mower moves on by one cell at least every third tick, and is never on the same cell as a visitor.
- A visitor only steps to a neighboring cell that's open.
- Every guest comes in at their time, and is out at most 100 ticks after five quarters of their wish. Nobody is fetched sooner. The book has one line for each who's out, with the exact ticks from entry to exit. It says bored just when that's under three quarters of their wish, and stranded just when it's over five quarters.

## What's only tested
- What visitors see, and which way each habit turns. The choice is a function that's given only the habit and the ways in sight, and a test changes everything that's out of view.
- Steering, the way that the mower turns aside, the first maze, the forecasts and the number of stars.
- The screen, the keys, the pace of the ticks and the passing of the days.
- The balance: an autopilot that plans delights most guests, and a mower that's left alone delights few.

Indexes and arithmetic that the compiler doesn't prove safe are checked at run time.
