import ./samples { ada }

const gold = "Gold will come within 4 days."
const five = "Send 5 copies."
const curse = "Beware."

fn reader(temper: Temper, patience: Int = 100) -> Reader {
  Reader { person: ada(temper, patience) }
}

test "one word can decide it" {
  expect judge(reader(:kindly), [gold, five]) == :passes(5, :hope)
  expect judge(reader(:kindly), ["Love will come within 4 days.", five]) == :drops(:unmoved)
  expect judge(reader(:kindly), ["Gold will come within 40 days.", five]) == :drops(:unmoved)
  expect judge(reader(:kindly), ["Marigolds will come within 4 days.", five]) == :drops(:unmoved)
  expect judge(reader(:kindly), [gold, "Send 50 copies."]) == :drops(:too_much_work)
}

test "a letter has to ask" {
  expect judge(reader(:kindly), [gold]) == :drops(:unasked)
  expect judge(reader(:kindly), []) == :drops(:unasked)
}

test "a threat moves the anxious and repels the kindly" {
  expect judge(reader(:anxious), [curse, five]) == :passes(5, :dread)
  expect judge(reader(:kindly), [gold, curse, five]) == :drops(:offended)
}

test "a skeptic takes a friend's word" {
  letter: List<Text> = ["Hugo Mudge says so.", five]
  expect judge(reader(:skeptical), letter) == :drops(:unmoved)
  expect judge(Reader { ..reader(:skeptical), friend_names: ["Hugo"] }, letter)
    == :passes(5, :friend)
}

test "what comes after a reader's patience ends is wasted" {
  padding = "blah ".repeat(50)
  expect judge(reader(:kindly, 50), [padding, gold, five]) == :drops(:too_long)
  expect judge(reader(:kindly, 51), [padding, gold, five]) == :passes(5, :hope)
  expect judge(reader(:kindly, 50), [gold, padding, five]) == :passes(5, :hope)
}

test "a reader's own past matters" {
  expect judge(Reader { ..reader(:kindly), is_weary: true }, [gold, five]) == :drops(:weary)
  expect judge(Reader { ..reader(:kindly), remembered: [gold] }, [gold, five]) == :drops(:stale)
  expect judge(Reader { ..reader(:kindly), feels_lucky: true }, [gold, "Send 12 copies."])
    == :passes(8, :hope)
}

test "luck alone passes nothing on" {
  expect judge(Reader { ..reader(each(Temper.all)), feels_lucky: true }, [five]) == :drops(:unmoved)
}

test "the last instruction with a number counts" {
  expect judge(reader(:kindly), [gold, five, "Send 2 copies."]) == :passes(2, :hope)
  expect judge(reader(:kindly), [gold, five, "One man forgot to send it."]) == :passes(5, :hope)
  expect judge(reader(:kindly), [gold, "Pass it on."]) == :passes(3, :hope)
}

test "a count of 0 overrules nothing, and \"copy\" is counted even as a verb" {
  expect judge(reader(:kindly), [gold, five, "Send 0 copies."]) == :passes(5, :hope)
  expect judge(reader(:kindly), [gold, five, "One man forgot to copy this."]) == :passes(1, :hope)
}

test "a deadline's number still has to stand next to its days" {
  expect has_lure(reader(:kindly), "Within 4 days.", :deadline)
  expect not has_lure(reader(:kindly), "Within 4 short days.", :deadline)
}

table Clause  | text: Str         | lure: Lure? {
  riches      | "gold will come"  | :hope
  neighbor    | "Hugo says so"    | :friend
  threat      | "beware"          | :dread
  piety       | "by heaven"       | :faith
  local       | "in this parish"  | :home
  oath        | "it's true"       | :witness
  age         | "for 300 years"   | :antiquity
  haste       | "today"           | :deadline
  one_day     | "in one day"      | :deadline
  week        | "within 7 days"   | :deadline
  over_a_week | "within 8 days"   | none
  month       | "for thirty days" | none
  count       | "to 2 friends"    | none
  vague       | "for a few days"  | none
}

test "a sentence holds just the lures of its clauses, in any order" (clauses: List<Clause>) {
  text = clauses.map(clause => clause.text).join(", ")
  expect lures(Reader { ..reader(:kindly), friend_names: ["Hugo"] }, [text])
    == Lure.all.filter(lure => clauses.any(clause => clause.lure == lure))
}

// None of these sways a reader.
type Filler = of | your | very | best | handwritten
type Fillers = List<Filler> where it.size <= 4

test "the words between a number and its counted word don't change the work" (
  between: Fillers,
  count: u8,
  temper: Temper,
) {
  promise = "Gold will come today, I swear by heaven."
  spread = "Send this to {count} {between.map(word => word.name).join(" ")} friends."
  expect judge(reader(temper), [promise, spread])
    == judge(reader(temper), [promise, "Send this to {count} friends."])
}
