# Notes

## Open questions
- Does "nobody adds a testimonial about luck they never had" bind the player? Here it does: the
  player has luck too, and fills in a testimonial by choosing some of it. But the game can't tell
  what the player's own words mean, so a boast that's typed into another blank isn't refused.
- Should a game outlast the program? The spec doesn't ask for that, so nothing is saved.

## Rules that must always hold
1. Every difference between a copy and its parent is credited to the one person who copied it, and
   nobody is credited with a change that they didn't make.
2. Nobody adds a testimonial about luck they never had, or changes what someone else's says happened.
3. Whether a reader passes a letter on depends on the wording that actually reached them, and never
   on what an earlier copy said.
4. A copy never changes once it's posted. Revising one makes a new copy.
5. What lands in my mailbox is a real, distant descendant of a letter that I sent.
6. No line that I type crashes the game, and one that's refused leaves my letter as it was.
