# Mowing the Living Maze

A game for the terminal. You drive a mower that can't stop, through corn that grows back unless feet keep it down. Each visitor has paid to be lost for a certain time. Keep them wandering until then, and mow them a way out, without letting everyone else out too.

    stet build
    tmp/main                          # a new week
    tmp/main --seed 3 --day friday    # a maze that you can play again

It needs 80 columns by 24 rows, and looks best in 256 colors. It can also be played in 16 or with NO_COLOR, on a dark terminal or a light one. It saves nothing.

| Key | What it does |
|-|-|
| Arrows, WASD or HJKL | Turn at the next crossing, or turn back now. In a pause, add a leg to the route |
| Backspace, `c` | In a pause, take off the last leg, or clear the route |
| Tab | Show another visitor's walk |
| Space | Pause, even from a briefing, or resume. In a pause, `r` restarts the day |
| `e` | End a day that's already lost, and open the exit book |
| Enter | Leave a briefing or the exit book |
| `q` | Quit. While you're mowing or paused, it pauses and asks first, and `y` quits |

Letters work in either case.

## How to play
- A mown cell closes after 40 seconds, and a trodden one after 15. It sprouts as it goes, and in 256 colors turns greener. You can cut `ΨΨ`, but never `▓▓`.
- A visitor is a letter, with a `+` if others share their cell. They're blue while getting out would leave them **bored**, yellow while they'd be **delighted**, and pink once they're **stranded**. Delight is a visit within a quarter of their wish, and earns up to three stars.
- Each has a habit: left wall, right wall, chaser, strider, loner or explorer. The briefing explains them. Anyone who can see the exit down a straight lane heads for it.
- The list beside the map has each visitor's clock, and when they'd get out if the mower vanished now. A face says whether that would leave them bored `:|`, delighted `:)` or stranded `:(`. Watch it change as you cut.
- Delight the day's quota to go on, from Monday to Saturday. Each day brings a new habit.
- Once too many guests are bored or stranded for the quota to be met, a line under the map says so. Mow on, or press `e` to go straight to the exit book. Guests who haven't come yet stay home, and those inside finish their visits as if you'd stopped steering. The book says how many finished unseen.

Let the corn pen in someone who's early. People won't pass the mower, so you can also guard a lane with it.

## Planning a route
Pause, and draw up to 40 legs, each to the next crossing. Resume, and the mower drives them. The game pauses again when it arrives, or when someone is in its way. Steer to take over sooner.

While there's a route, the screen previews how it will end. The line under the map says when, and who'll be in the way. The list gives the forecast that each guest will have then, or their line in the book if they'll be out. The map stays in the present, with these marks:

| Mark | What it means |
|-|-|
| `↑` `→` `↓` `←` | The rest of the route |
| `×` | A part that won't be reached |
| `@` | Where the mower will be |
| `a`, `b`, … | Where each visitor will be. `+` stands for several |
| `•` | The watched visitor's walk during the route, and for 12 seconds after it |

## What's proved
These hold for any maze and guests, however you play. They count in ticks, of which the game runs ten a second. They're about the game behind the screen: what's drawn, what each key does and the real clock are only tested.

**The corn and the mower**
- Corn never closes on a visitor or on the mower. Apart from the gates, a cell that nobody is on for 600 ticks is corn by then.
- Within any three ticks, the mower moves to a neighboring cell. It stays on the lanes, and is never on the same cell as a visitor.

**Visitors**
- A visitor sees just what's in four straight, open lines. On every fourth tick of their visit, they take one step: toward the exit if they see it, or else along a way that their habit likes best. They only miss a step if they're shut in, and never step into corn.
- The exit never shuts: whoever is next to it walks out with their next step.
- Two visitors with the same habit, place, facing and view take the same step, whatever is out of their sight.
- Every guest comes in at their time, unless you end the day first. Anyone who's still inside 100 ticks after five quarters of their wish is fetched out by the farmer, and nobody is fetched sooner.
- The visitor whom you pick stays watched while they're inside, through any ticks, turns and pauses. Picking again moves to someone else, if there is anyone. With no pick, you watch whoever is due out first, of those inside who aren't yet stranded.
- The forecasts are always worked out from the maze as it is now. What they predict is only tested.

**The book and the day**
- The book has exactly one line for each guest who's out, with the exact ticks from entry to exit. It says bored just when that's under three quarters of their wish, and stranded just when it's over five quarters. A visit earns three stars just when it's within a twentieth of the wish, two within an eighth, and one within a quarter.
- A day closes just when all of its guests are in the book or have stayed home. You go on to the next day just when you've delighted the quota. A new or restarted day begins with the maze and guests of its own seed and day.
- While you play, a day is called lost just when too few guests are left for the quota, once you take away those who left bored or stranded, or are stranded inside. From then on, nothing wins it, short of starting it again.
- You can only end a day early once it's called lost. That closes it and drops the route. Just those who hadn't come in stay home, everyone who was inside gets a line in the book, and its earlier lines are unchanged. The count of unseen visits is how many were inside. How those inside finish their visits is only tested.

**Routes**
- A route is an unbroken path along the lanes, from the mower to a crossing. It never has more than 40 legs or crosses the fence. That a leg is added whenever it fits, and leaves the earlier legs alone, is only tested.
- A mower on a route takes its next cell whenever it's due to move, unless someone is there. Then the route ends and names them, or of several, the last in the list of guests.
- Visitors know nothing of a route: their next step is the same with or without one.
- The preview comes true. If you resume, and don't steer or end the day, the game stops on just the tick that it gives, for the reason that it gives, with the same mower, corn, visitors, book and forecasts. It's never out of date. Its dots, and which cells it calls unreached, are only tested.
- Drawing, shortening and clearing a route change nothing else in the game. Once it's rubbed out, the day resumes just as it would have, remembered turns included.
- Steering drops the route, and the game never pauses by itself without one.

**Crashes and hangs**
- A tick, with its forecasts and its preview, never crashes or hangs, and nor does ending a day.
- That isn't proved of setting up a day, drawing a route or drawing the screen. The rules above hold as long as those finish.

## What's only tested
- Whole days against a plain model (src/model.tests), with random keys, random routes and crowds. That's what checks how a habit breaks a tie, steering, the way that the mower turns aside, where a route starts, adding and taking off legs, how its unfinished legs are counted, and the exact times for crossing a cell and for regrowth.
- The screen, read back and compared with that model at moments all through each day: the map, the colors, the dots, a preview's marks and its line, the line for a lost day, each guest's clock and forecast, the score and the exit book.
- Ending a lost day at a random moment, against the same model: the book, what the page says of unseen visits and of staying home, and the list. The model also checks that a lost day that isn't ended plays and scores like any other.
- That the screen can be read in 256 colors and in 16, on four weeks of days played by random routes, with the colors of a black xterm, a white one and Linux's console. No character has the color behind it, lanes, corn and routes have different backgrounds, and verdicts have enough contrast.
- That with the maze in view, `q` only asks and `y` only quits in answer, over random runs of keys, waits and resizes.
- That a full route keeps up with the keys and the clock (test/full_route.py).
- The briefings, each key in both cases, the pause, the order that Tab goes in, and that a tick is a tenth of a second.
- The first maze, the guest list, the numbers in the quotas, the order of the book, and carrying stars from day to day.
- The balance: an autopilot that plans delights most guests, and a mower that's left alone delights few.

Indexes and arithmetic that the compiler doesn't prove safe are checked at run time.
