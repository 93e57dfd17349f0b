# Notes

## Open questions about the spec
- **What does a mower that can't stop do when people surround it?** Here they can't. Visitors keep off the mower and the cell that it has just left, so it can always turn back.
- **What happens to a visitor who never finds the exit?** Here the farmer fetches them, and the book says that they were stranded. So is anyone who walks out too late.
- **How close to their wish must a visit be?** Here, within a quarter of it either way, with both ends included.

## Rules that must always hold
1. Corn never closes on a visitor or on the mower.
2. A path that nobody mows or walks on is corn again within a minute.
3. The mower never stops, and never runs into anyone.
4. Visitors choose turns only from their own habit and what they can see, and never walk through corn.
5. Each visit is graded on the exact ticks between entry and exit.
6. Everyone who goes in comes out, and is in the exit book exactly once.
