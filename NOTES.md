# Notes

## Open question
- Should readers take a combining mark as part of its letter, as `replace` does? They still end a
  word there, so a "curé" whose accent is a character of its own sways them as "cure" would. The
  rule was given for `replace` alone, and for readers it would change who passes a letter on.

## Rules that must always hold
1. Every difference between a copy and its parent is credited to the one person who copied it, and
   nobody is credited with a change that they didn't make.
2. Nobody adds a testimonial about luck they never had, or changes what someone else's says happened.
3. Whether a reader passes a letter on depends on the wording that actually reached them, and never
   on what it said in other hands.
4. A copy never changes once it's posted. Revising one makes a new copy.
5. What lands in my mailbox is a real, distant descendant of a letter that I sent.
6. No line that I type crashes the game, and one that's refused leaves my letter as it was.
7. Nobody sends more copies than their own copy asks for, by the rule for counts in README.md.
8. A reader weighs the work of the count that this rule gives, whatever words stand between the
   number and its counted word.
9. Nobody posts a blank page.
10. No word cancels an asking word in another clause, and nobody obeys a number in a canceled
    clause.
11. A draft comes back just as I left it: its sentences, the letter that it descends from, and all
    that `who` and `history` say of it.
12. Going back to a draft or a sent letter changes nothing in the town, or in any posted copy.
13. `compare` leaves out no difference, and credits each to just the people who made it.
14. A variant is exactly what its lender posted, and the family tree shows only true descent.
15. Collecting changes nothing in the town, so the same mail comes on the same days. `family` and
    `compare` change nothing, not even what's in view.
16. `replace` changes only words that match, and never adds, drops or moves a sentence.
17. `who`, `history` and `compare` treat a replacement as my own rewording.
18. Nobody is said to run out of patience with a letter that was within it.
19. Nobody skips a sentence as dull while keeping a duller one that asks for nothing.
20. An untouched draft never costs me unsent work.

## Other rules
- A reader's choice has no dice in it. It follows from the text, who they are and their own past.
- Readers know a fixed list of English words, in src/reading.stet. Each kind of appeal counts once.
- A sentence that starts after a reader's patience has run out can't sway them, and nor can one that
  they wrote in their last copy, however long ago. An instruction is found wherever it stands.
- Nobody sends more than 8 copies, one for each friend. All of one person's copies are alike.
- A copyist who alters the count still sends the number that they were asked for.
- The rule for counts isn't used for other numbers. A deadline is any number up to 7 right before
  "day" or "days". Copyists only alter digits that stand right before their noun, as in "5 friends".
- Someone who has copied a letter copies no other for 21 days.
- A letter takes 1 or 2 days to arrive, and is decided on up to 6 days later. One to the player
  comes the day that it's posted.
- Letters never bring luck. But luck from up to 7 days before a letter came, or while it waited,
  makes its reader keener, and they add a testimonial if they copy it.
- Copyists trim from the dullest sentence up. Before skipping one, they skip the strictly duller
  ones that they had only shortened, in the same order, until the letter fits. If it then fits, they
  keep this one, and may retell it. A sentence is judged dull, or to ask, as it reached them.
- Copyists never leave out a sentence that asks for copies, or shorten it so that it no longer asks.
  They may shorten or skip a testimonial. A skeptic may strike out any other origin or charm.
- Shortening may cut an instruction's count, so "Pass this on, and make 5 copies" may become "Pass
  this on". The change is credited, and the letter still asks.
- For a flourish in my own words, every "," is a comma, even in "1,000", and no other mark is.
- The names and fates in origins and warnings are legend, which anyone may invent or garble.
- Copies of one of the player's letters come back at least 12 days apart.
- Old chains keep going when a new letter is sent. A revision keeps its parent's history.
- A sentence gets a full stop, unless it ends in a mark of its own, inside any quotes or brackets.
- Nothing is saved between runs.
- `wait` stops early for mail, for the player's own luck, or when the last copy is dropped.
- Only its sentences' words and order decide if a draft is untouched, so one whose edits were undone
  is. One whose sentences were all cut is blank.
- `send` leaves the draft that was put aside where it is.
- While a blank is being asked for, every line but `cancel` and `quit` is its answer.
- `read letter 1` is refused as a wrong envelope number. `envelope` or `variant` needs its number.
- `revise` by itself takes the envelope or variant that's in view, or else the latest envelope.
- A `collect` that's refused doesn't use up the day's one copy.
- Sending a draft again makes a revision, so its tree in `family` is "from" the letter before.
- `compare` with nothing before or after "with" is refused as it is without "with".
- `compare` doesn't show a sentence that neither copy has, or who changed a pair that's alike again.
- `family` puts commas in a count of 1,000 descendants or more, as `news` does in its counts.
- For `replace`, letters, digits and capitals are those of any alphabet. Accents have to match.
  A combining mark that follows no letter, as in an emoji, is in no word.
- `replace` can make a number's blank as well as undo one: "5 people" becomes one as "5 friends".
  Inside another blank or a flourish it doesn't, since those stay whole.
- A sentence that would read the same after `replace` is left just as it was. One that reads as its
  parent's did is no longer a change, as with `edit`.
- `replace` puts commas in a count of 1,000 sentences or more.
