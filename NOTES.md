# Notes

## Open questions about the spec
None.

## Rules that must always hold
1. Corn never closes on a visitor or on the mower.
2. A path that nobody mows or walks on is corn again within a minute.
3. The mower never stops, and never runs into anyone.
4. Visitors choose turns only from their own habit and what they can see, and never walk through corn.
5. Each visit is graded on the exact ticks between entry and exit.
6. Everyone who goes in comes out, and is in the exit book exactly once.
7. The preview never lies. If the player resumes, and doesn't steer or end the day, the route ends on the tick shown, with the mower, the visitors, their forecasts and the book just as previewed.
8. Drawing a route and rubbing it out changes nothing in the day, not even a remembered turn.
9. The game never calls a day lost, or lets the player end it early, while it could still be won.
10. Calling a day lost changes nothing in it. Unless the player ends it, every guest comes in, and it plays and scores as any other day does.
11. In 256 colors, 16 or none, the player can tell lanes from corn, see the route and read each verdict.
12. While the player is mowing or paused, with the maze in view, `q` alone never quits.

## Other rules
- Lanes run along every second row and column. The corn between them can't be cut, and the mower can't leave by a gate.
- The mower takes 2 ticks to cross an open cell, and 3 to cut standing corn. A visitor takes 4.
- The mower remembers two turns, and a third replaces the second. One that's blocked at its crossing is forgotten. A turn back waits for any turn that was asked for before it.
- At the fence or a person, the mower turns right, or else left, or else back. Between crossings, it can only turn back.
- People can't surround the mower. They keep off it and the cell that it has just left, so it can always turn back.
- Visitors see in four straight lines, as far as the corn, the fence, the mower or the cell that it has just left. They can pass each other and share a cell.
- Only a loner turns back before a dead end, though anyone does for an exit in sight.
- Between ways that they like equally, a chaser tries ahead, left and right, a strider or a loner ahead, right and left, and an explorer left, right and ahead.
- An explorer judges a lane by its first cell alone, and can tell one tick's growth from the next, though the map shows just four stages.
- Nobody sees a guest who's still in the entrance, or one who's on their own cell.
- Nobody leaves by the entrance. If it has grown over, a guest waits in the gate, and their time runs.
- The farmer fetches a guest 10 seconds after their last chance of delight. That's the time that the book records.
- A guest who's fetched is stranded, and so is anyone who walks out too late.
- A visit delights if it's within a quarter of the wish either way, with both ends included.
- A visit within a twentieth of the wish earns three stars, and one within an eighth earns two.
- A day that's lost or restarted is played again with the same maze and guests, and its stars are dropped. After Saturday, a new week begins with the next seed, and 0 comes after 4294967295.
- With no route, the dots on the map are the next 12 seconds of one visitor's walk. Until Tab picks someone, and after they've left, they're for whoever is due out first and isn't yet stranded. If all are stranded, they're for the one who was due first.
- Only someone who's inside can be watched. A preview gives a guest who isn't in yet their forecast and their small letter, but no dots until they come in.
- The list rounds a visitor's clock and forecast down to whole seconds, and its colors and verdicts go by the exact ticks. "No way out" means that the farmer would come first.
- Where visitors share a cell, the map shows the one who came in last, with a `+` in place of the way that they face.
- Corn that can never be cut looks different from corn on a lane. That, a shared cell, a forecast's verdict and a route's marks are all clear without color.
- In 256 colors or 16, no character has the color that's behind it. An open lane never has the background of standing corn, and the mower and the route's marks have neither's.
- Whatever is written in a verdict's color is on black, even on a white terminal. In 256 colors its contrast is at least 4.5 to 1, even where the exit book dims the list by a third.
- In 16 colors, lanes are white and corn is green, so only a lane's characters say how soon it will close. The verdicts are bright cyan, yellow and magenta.
- Nothing of the last entries or the steering help shows beneath the exit book. After a lost day, it offers "try again".
- The steering help doesn't show beneath a briefing.
- No time passes in a pause, on a page, or while the terminal is too small.

### Quitting
- While mowing or paused, `q` pauses, and the help line gives way to "Quit? The week isn't saved. Press y to quit, or carry on."
- While that shows, `y` quits. At any other time, it does nothing.
- Another `q`, a key that the pause doesn't use or a resize leaves the question standing. Any other key takes it away and does its usual job. That includes one with nothing to do, such as `e` on a day that isn't lost.
- On a briefing, on the exit book and while the terminal is too small, `q` quits at once.

### Lost days
- A day is lost once its guests, less those who've missed, are fewer than the quota. A guest has missed if the book has them bored or stranded, or if they're inside and already stranded. Forecasts and previews don't count.
- From that tick, while mowing or paused, the last line under the map says "Today's quota is out of reach. Press e to end the day." It doesn't pause the game.
- That line takes a row from the book's last entries, or from the words that say it's blank. It never hides the route's line or a message.
- While it shows, `e` drops any route and opens the exit book at once. At any other time, the key does nothing.
- Guests who haven't come in by then stay home, and get no line in the book. The page says how many, if any did, and the list says "stayed home" in place of their countdown.
- Guests who are inside finish their visits as they would if nobody steered and nobody else came in. They walk out or are fetched, and are graded, as usual.
- If there were any, the line just under the entries says "The last visit finished unseen, with nobody steering.", or for several, "The last 2 visits finished unseen, with nobody steering."

### Routes
- Space on a briefing opens the pause, before the first tick.
- In the pause, a steering key adds a leg: two cells, to the next crossing that way. Legs may double back. Backspace takes off the last leg, and `c` clears the route.
- A route starts at the crossing that the mower is on, or else the one that it's heading for, even if it remembers a turn back. The cell that takes it there isn't a leg.
- A key adds nothing if the route has 40 legs or it points at the fence, which includes the gates. The screen says which, until the next drawing key or the end of the pause.
- Resuming with a route forgets any remembered turns, and the mower follows the route at its usual pace. Visitors know nothing of it.
- A route ends on the first tick when the day closes, a person is on its next cell as the mower is due to move, or the mower enters its last crossing. The first opens the exit book, even if the mower arrives on that tick. The others pause the game.
- A mower whose route is blocked moves as it does when a turn is blocked: straight on if it can, or else right, left or back. The pause names whoever was in the way, and of several, the last one in.
- Steering on the way drops the route without a pause, and that key steers as usual. A restart drops it too, and so does ending a lost day.
- Pausing on the way keeps the unfinished legs. One that's half driven counts toward the 40, and Backspace can take it off.
- While there's a route, paused or not, the screen shows how it will end if nobody steers. A line gives its legs, the time until the end in seconds and tenths, and who'll be in the way. That line, and a message, each take a row from the last entries of the book.
- The map stays in the present. It marks the route's remaining cells, those that won't be reached, where the mower will be, and with a small letter where each visitor will be. A cell that the route crosses twice counts as reached if it's reached once.
- A cell shows its small letters first, then the route's mark, then a dot, as far as they fit. A `+` stands for two or more letters that don't. A visitor who's there now keeps the whole cell, so a mark under them isn't seen. The mower keeps half of its cell, and lends the other half to a small letter or to the mark for where it will be.
- In a preview the list keeps its present clocks. It gives each guest who'll have come in the forecast that they'll have at the end, or their exact time, verdict and stars if they'll be out. Those take the place of the bar.
- In a preview the dots are the watched visitor's walk during the route, and for 12 forecast seconds after it. They may be on corn that the route will cut. The mower's clippings hide a dot, with or without a route.
