// The lines of one reply, wrapped to fit a terminal.
import unicode
import unicode/wrapping

const width = 78

pub type Page { pub readonly lines: List<Text> }

pub fn Page.new() -> Page { Page { lines: [] } }

pub fn Page.say(edit self, text: Str) { @item("", text) }

pub fn Page.unwrapped(edit self, text: Str) { @lines.push(text) }

pub fn Page.gap(edit self) { @lines.push("") }

// Hangs the text beside its label.
pub fn Page.item(edit self, label: Str, text: Str) {
  indent = unicode.display_width(label)
  flowing = text.replace("\n", " ")
  rows = wrapping.at_spaces(flowing, F64(width - indent), word => F64(unicode.display_width(word)))
  for at, row in rows {
    @lines.push(if at == 0 { "{label}{row}" } else { "{" ".repeat(indent)}{row}" })
  }
}

// `at` counts from 0, and the player counts from 1.
pub fn Page.numbered(edit self, at: Int, text: Str, mark: Str = " ") {
  @item("{mark}{"{at + 1}".pad_start(3)}. ", text)
}

pub fn Page.dated(edit self, day: Int, text: Str) { @item("Day {day} ".pad_end(8), text) }

pub fn Page.table(edit self, rows: [List<Text>]) {
  for row in unicode.format_table(rows, []).lines() { @lines.push(row.trim_end()) }
}

pub fn listed(names: [Text]) -> Text {
  if names.size < 2 { return names.join("") }
  "{names[..names.size - 1].join(", ")} and {names[names.size - 1]}"
}
