# Notes

## Rules that must always hold
1. Every difference between a copy and its parent is credited to the one person who copied it, and
   nobody is credited with a change that they didn't make. That holds in `who`, `history` and
   `compare`, which leaves out no difference. A replacement is my own rewording.
2. Nobody adds a testimonial about luck they never had, or changes what someone else's says
   happened.
3. Whether a reader passes a letter on depends on the wording that actually reached them, and never
   on what it said in other hands.
4. A reader takes the count from their own copy, by the rule in README.md, weighs the work of that
   count, and never sends more. No word cancels an asking word in another clause, and nobody obeys
   a number in a canceled clause.
5. A copyist's reasons are true. Nobody is said to run out of patience with a letter that was within
   it, or skips a sentence as dull while keeping a duller one that asks for nothing.
6. Nobody posts a blank page, and a copy never changes once it's posted. Revising makes a new copy.
7. The copies that I see are real. My mail is a distant descendant of a letter that I sent, a
   variant is exactly what its lender posted, and the family tree shows only true descent.
8. A draft comes back just as I left it: its sentences, the letter that it descends from, and all
   that `who` and `history` say of it. An untouched draft never costs me unsent work.
9. Collecting, or going back to a draft or a sent letter, changes nothing in the town, so the same
   mail comes on the same days. `family` and `compare` change nothing, not even what's in view.
10. `replace` changes only words that match, and never adds, drops or moves a sentence.
11. No line that I type crashes the game, and one that's refused leaves my letter as it was.

## Other rules

### Readers
- A reader's choice has no dice in it. It follows from the text, who they are and their own past.
- Readers are swayed by fixed lists of English words, in src/reading.stet. Each kind counts once.
- A deadline is any number up to 7 right before "day" or "days".
- A sentence that starts after a reader's patience has run out can't sway them, and nor can one that
  they wrote in their last copy, however long ago. An instruction is found wherever it stands.
- Luck from up to 7 days before a letter came, or while it waited, makes its reader keener.

### Copyists
- Nobody sends more than 8 copies, one for each friend. All of one person's copies are alike.
- Copyists only alter digits that stand right before their noun, as in "5 friends". One who alters
  the count still sends the number that they were asked for.
- Copyists trim from the dullest sentence up. Before skipping one, they skip the strictly duller
  ones that they had only shortened, in the same order, until the letter fits. If it then fits, they
  keep this one, and may retell it. A sentence is judged dull, or to ask, as it reached them.
- Shortening may cut a count, so "Pass this on, and make 5 copies" may become "Pass this on".
- A copyist adds nothing but one of their temper's postscripts, and a testimonial that gives their
  name, trade and luck, and how long before or after the letter it came.
- A copyist's rewording always shows on the page. A new sentence never has a lost one's history.
- A testimonial may be skipped. A skeptic may strike out an origin or a charm that asks for nothing.
- The names and fates in origins and warnings are legend, which anyone may invent or garble.

### The post
- A copy for me is one of those that its copyist chose to send, and comes on the day it's posted.
- One letter's returns never delay another's.
- Old chains keep going when a new letter is sent.
- `wait` stops early for mail, for my own luck, or when the last copy is dropped.
- Nothing is saved between runs.

### Writing
- A sentence gets a full stop unless it ends in one of `. ! ? … , ; : — 。 ！ ？`, which may be
  followed by any of `" ' ” ’ » ) ]`.
- For a flourish in my own words, every "," is a comma, even in "1,000", and no other mark is.
- While a blank is being asked for, every line but `cancel` and `quit` is its answer.
- Only its sentences' words and order decide if a draft is untouched, so one whose edits were undone
  is. One whose sentences were all cut is blank.
- `replace` leaves alone a sentence that would read the same. After it or `edit`, one that reads as
  its parent's did is no longer a change.
- For `replace`, letters, digits and capitals are those of any alphabet. Accents have to match.
  A combining mark that follows no letter, as in an emoji, is in no word.
- `replace` makes no number's blank inside another blank or a flourish, since those stay whole.

### Copies
- `envelope` or `variant` needs its number. `read letter 1` is refused as a wrong envelope number.
- `revise` by itself takes the envelope or variant that's in view, or else the latest envelope.
- A `collect` that's refused doesn't use up the day's one copy.
- Sending a draft again makes a revision, so its tree in `family` is "from" the letter before.
- `compare` with nothing before or after "with" is refused as it is without "with".
- `compare` doesn't show a sentence that neither copy has, or who changed a pair that's alike again.
- A count of 1,000 or more has commas in `family` and `replace`, as do the times in `news`.
