import ./samples { ada }

const gold = "Gold will come within 4 days."
const five = "Send 5 copies."
const curse = "Beware."

fn reader(temper: Temper, patience: Int = 100) -> Reader {
  Reader { person: ada(temper, patience) }
}

test "one word can decide it" {
  expect judge(reader(:kindly), [gold, five]) == :passes(5, :hope)
  expect judge(reader(:kindly), ["Love will come within 4 days.", five]) == :drops(:unmoved)
  expect judge(reader(:kindly), ["Gold will come within 40 days.", five]) == :drops(:unmoved)
  expect judge(reader(:kindly), ["Marigolds will come within 4 days.", five]) == :drops(:unmoved)
  expect judge(reader(:kindly), [gold, "Send 50 copies."]) == :drops(:too_much_work)
}

test "a letter has to ask" {
  expect judge(reader(:kindly), [gold]) == :drops(:unasked)
  expect judge(reader(:kindly), []) == :drops(:unasked)
}

test "a threat moves the anxious and repels the kindly" {
  expect judge(reader(:anxious), [curse, five]) == :passes(5, :dread)
  expect judge(reader(:kindly), [gold, curse, five]) == :drops(:offended)
}

test "a skeptic takes a friend's word" {
  letter: List<Text> = ["Hugo Mudge says so.", five]
  expect judge(reader(:skeptical), letter) == :drops(:unmoved)
  expect judge(Reader { ..reader(:skeptical), friend_names: ["Hugo"] }, letter)
    == :passes(5, :friend)
}

test "what comes after a reader's patience ends is wasted" {
  padding = "blah ".repeat(50)
  expect judge(reader(:kindly, 50), [padding, gold, five]) == :drops(:too_long)
  expect judge(reader(:kindly, 51), [padding, gold, five]) == :passes(5, :hope)
  expect judge(reader(:kindly, 50), [gold, padding, five]) == :passes(5, :hope)
}

test "a reader's own past matters" {
  expect judge(Reader { ..reader(:kindly), is_weary: true }, [gold, five]) == :drops(:weary)
  expect judge(Reader { ..reader(:kindly), remembered: [gold] }, [gold, five]) == :drops(:stale)
  expect judge(Reader { ..reader(:kindly), feels_lucky: true }, [gold, "Send 12 copies."])
    == :passes(8, :hope)
}

test "luck alone passes nothing on" {
  expect judge(Reader { ..reader(each(Temper.all)), feels_lucky: true }, [five]) == :drops(:unmoved)
}

test "instructions in the player's own words" {
  expect request_in("Within 3 days, FORWARD this to seven people!") == 7
  expect request_in("Make a dozen copies.") == 12
  expect request_in("Pass it on.") == 3
  expect request_in("Send 99999999999999999999999 copies.") == Int.max_value()
  expect request_in(each("Do not copy this.", "Don't send it.", "Send no money.", "Send 0 copies."))
    is none
}

test "the last instruction with a number counts" {
  expect judge(reader(:kindly), [gold, five, "Send 2 copies."]) == :passes(2, :hope)
  expect judge(reader(:kindly), [gold, five, "One man forgot to send it."]) == :passes(5, :hope)
  expect judge(reader(:kindly), [gold, "Pass it on."]) == :passes(3, :hope)
}
