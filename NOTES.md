# Notes

## Open questions about the spec
None.

## Rules that must always hold
1. Corn never closes on a visitor or on the mower.
2. A path that nobody mows or walks on is corn again within a minute.
3. The mower never stops, and never runs into anyone.
4. Visitors choose turns only from their own habit and what they can see, and never walk through corn.
5. Each visit is graded on the exact ticks between entry and exit.
6. Everyone who goes in comes out, and is in the exit book exactly once.
7. The preview never lies. If the player resumes, and doesn't steer or end the day, the route ends on the tick shown, with the mower, the visitors, their forecasts and the book just as previewed.
8. Drawing a route and rubbing it out changes nothing in the day, not even a remembered turn.
9. The game never calls a day lost, or lets the player end it early, while it could still be won.
10. Calling a day lost changes nothing in it. Unless the player ends it, every guest comes in, and it plays and scores as any other day does.
11. In 256 colors, 16 or none, the player can tell lanes from corn, see the route and read each verdict.
12. While the player is mowing or paused, with the maze in view, `q` alone never quits.

## Other rules
These are the ones that neither SPEC.md nor README.md gives.

### Time and the week
- A tick is a tenth of a second. No time passes in a pause, on a page, or while the terminal is too small.
- A day closes once every guest is in the book or has stayed home.
- A day that's lost or restarted is played again with the same maze and guests, and its stars are dropped. After Saturday, a new week begins with the next seed, and 0 comes after 4294967295.

### The mower
- Lanes run along every second row and column, and the mower can't leave by a gate.
- The mower takes 2 ticks to cross an open cell, and 3 to cut standing corn.
- It remembers two turns, and a third replaces the second. One that's blocked at its crossing is forgotten. A turn back waits for any turn that was asked for before it.
- When its way is blocked by the fence or a person, on a route or not, it goes straight on if it can, or else right, left or back. Between crossings, it can only turn back.
- People keep off the mower and the cell that it has just left, so it can always turn back.

### Visitors
- A visitor steps on every fourth tick of their visit, unless they're shut in. Visitors can pass each other, and know nothing of a route.
- They see in four straight lines, as far as the corn, the fence, the mower or the cell that it has just left. Nobody sees a guest who's still in the entrance, or one who's on their own cell.
- Only a loner turns back before a dead end, though anyone does for an exit in sight.
- Between ways that they like equally, a chaser tries ahead, left and right, a strider or a loner ahead, right and left, and an explorer left, right and ahead.
- An explorer judges a lane by its first cell alone, and can tell one tick's growth from the next, though the map shows just four stages.
- The exit never shuts, and nobody leaves by the entrance. If the way in has grown over, a guest waits in the gate, and their time runs.
- The limits for delight and for stars include both ends. A shorter visit is bored, and a longer one is stranded.
- The farmer fetches a guest 10 seconds after their last chance of delight. That's the time that the book records.

### Routes
- A route starts at the crossing that the mower is on, or else the one that it's heading for, even if it remembers a turn back. The cell that takes it there isn't a leg. Legs may double back.
- A key adds nothing if the route is full or it points at the fence, which includes the gates. The screen says which, until the next drawing key or the end of the pause.
- Resuming with a route forgets any remembered turns.
- A route ends on the first tick when the day closes, a person is on its next cell as the mower is due to move, or the mower enters its last crossing. The first opens the exit book, even if the mower arrives on that tick. The pause for a person names them, or of several, the last one in.
- A key that steers on the way drops the route without a pause. A restart drops it too, and so does ending a lost day.
- Pausing on the way keeps the unfinished legs. One that's half driven counts toward the 40, and Backspace can take it off.

### Lost days
- A guest counts against the quota once the book has them bored or stranded, or they're inside and already stranded. Forecasts and previews don't count.
- From the tick that the day is lost, while mowing or paused, the last line under the map says "Today's quota is out of reach. Press e to end the day." `e` only works while that shows.
- Guests who stay home get no line in the book. The page says how many, if any did, and the list says "stayed home" in place of their countdown.
- If any visits finished unseen, the line just under the entries says "The last visit finished unseen, with nobody steering.", or for several, "The last 2 visits finished unseen, with nobody steering."
- After a lost day, the exit book offers "try again".

### Quitting
- While `q` is asking, the help line gives way to "Quit? The week isn't saved. Press y to quit, or carry on." `y` only works while that shows.
- Another `q`, a key that the pause doesn't use or a resize leaves the question standing. Any other key takes it away and does its usual job. That includes one with nothing to do, such as `e` on a day that isn't lost.
- While the terminal is too small, `q` quits at once.

### The screen
- A cell shows its small letters first, then the route's mark, then a dot, as far as they fit. The last visitor in comes first, and a `+` stands for two or more letters that don't fit.
- A visitor who's on a cell now keeps all of it, and of several, the map shows the last one in. The mower keeps half of its cell, and lends the other half to a small letter or the `@`. Its clippings and the entrance hide a dot, and a lone letter in the entrance has a blank beside it.
- A cell that the route crosses twice counts as reached if it's reached once.
- The dots are the watched visitor's walk during any route, and for 12 forecast seconds after it. They may be on corn that the route will cut.
- Only someone who's inside can be watched, and Tab's pick lasts until they leave. With no pick, it's whoever is due out first and isn't yet stranded, or if all are stranded, the one who was due first.
- The list rounds a visitor's clock and forecast down to whole seconds, and its colors and verdicts go by the exact ticks. "No way out" means that the farmer would come first.
- In a preview the list keeps its present clocks. A guest who'll have come in by the route's end has a forecast. One who'll be out has their exact time, verdict and stars, in place of the bar.
- The route's line, a message and the lost day's line each take one of the three rows under the map from the book's last entries, or from the words that say it's blank.
- The steering help doesn't show beneath a briefing or the exit book, and the last entries don't show beneath the book.
- Without color, the characters alone tell the two kinds of corn, a shared cell, a forecast's verdict and a route's marks. With color, no character has the color that's behind it, and open lanes, standing corn, and the mower with its route have no background in common. A verdict's color is always written on black.
  - In 256 colors, a lane turns greener as it closes. A verdict's contrast is at least 4.5 to 1, even where the exit book dims the list by a third.
  - In 16, lanes are white and corn is green, and the verdicts are bright cyan, yellow and magenta.
