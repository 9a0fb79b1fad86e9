import ./reading
import ./samples { ada, line }
import ./sentence { Sentence }

fn egg(day: Int) -> Luck { Luck { day, event: "found an egg" } }

test "only the last week's luck is put down to a letter" {
  expect coincidence([], 10) is none
  expect coincidence([egg(2)], 10) is none
  expect coincidence([egg(3)], 10) == egg(3)
  expect coincidence([egg(3), egg(11)], 10) == egg(11)
}

fn told(day: Int) -> Text {
  Sentence { ..line(0, ""), phrases: testimony(ada(:kindly), egg(day), 10) }.text()
}

test "a testimonial tells the truth about when the luck came" {
  start = "Ada Quill, baker, writes: I found an egg"
  expect told(9) == "{start}, 1 day before this letter came, as if it knew."
  expect told(10) == "{start}, the very day this letter came."
  expect told(12) == "{start}, just 2 days after this letter came."
}

test "no stroke of luck reads as an instruction" {
  reader = reading.Reader { person: ada(:kindly) }
  expect reading.judge(reader, [each(events)]) == :drops(:unasked)
}
