# Notes

## Open questions about the spec
- **What does a mower that can't stop do when people surround it?** Here they can't. Visitors keep off the mower and the cell that it has just left, so it can always turn back.
- **What happens to a visitor who never finds the exit?** Here the farmer fetches them, and the book says that they were stranded. So is anyone who walks out too late.
- **How close to their wish must a visit be?** Here, within a quarter of it either way, with both ends included.
- **How much can a visitor tell by looking at the corn?** Here an explorer judges a lane by its first cell alone, and can tell one tick's growth from the next, though the map shows just four stages. They could instead go by those stages, or by the whole lane.

## Rules that must always hold
1. Corn never closes on a visitor or on the mower.
2. A path that nobody mows or walks on is corn again within a minute.
3. The mower never stops, and never runs into anyone.
4. Visitors choose turns only from their own habit and what they can see, and never walk through corn.
5. Each visit is graded on the exact ticks between entry and exit.
6. Everyone who goes in comes out, and is in the exit book exactly once.

## Other rules
- Lanes run along every second row and column. The corn between them can't be cut, and the mower can't leave by a gate.
- The mower takes 2 ticks to cross an open cell, and 3 to cut standing corn. A visitor takes 4.
- The mower remembers two turns, and a third replaces the second. One that's blocked at its crossing is forgotten. A turn back waits for any turn that was asked for before it.
- At the fence or a person, the mower turns right, or else left, or else back. Between crossings, it can only turn back.
- Visitors see in four straight lines, as far as the corn, the fence, the mower or the cell that it has just left. They can pass each other and share a cell.
- Only a loner turns back before a dead end, though anyone does for an exit in sight.
- Between ways that they like equally, a chaser tries ahead, left and right, a strider or a loner ahead, right and left, and an explorer left, right and ahead.
- Nobody sees a guest who's still in the entrance, or one who's on their own cell.
- Nobody leaves by the entrance. If it has grown over, a guest waits in the gate, and their time runs.
- The farmer fetches a guest 10 seconds after their last chance of delight. That's the time that the book records.
- A visit within a twentieth of the wish earns three stars, and one within an eighth earns two.
- A day that's lost or restarted is played again with the same maze and guests, and its stars are dropped. After Saturday, a new week begins with the next seed, and 0 comes after 4294967295.
- The route on the map is the next 12 seconds of one visitor's walk. Until Tab picks someone, and after they've left, it's that of whoever is due out first and isn't yet stranded. If all are stranded, it's the one who was due first.
- The list rounds a visitor's clock and forecast down to whole seconds, and its colors go by the exact ticks. "No way out" means that the farmer would come first.
- Where visitors share a cell, the map shows the one who came in last.
- No time passes in a pause, on a page, or while the terminal is too small. In that last case, `q` quits at once.
