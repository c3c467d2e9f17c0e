expect Name.read("\u{a0} Ann  Lee\u{200b}") == Name { text: "Ann  Lee" }
expect Name.read(each("", " \u{a0}", "\u{200d}", "A\tB", "A\nB", "A\u{1b}[2J")) is none

// Ledgers hold names that were saved with spaces around them, and those have to stay readable.
test "any printable text that isn't blank is a name" (text: Text) {
  if text.is_blank() or text.chars.any(c => c.is_unsafe_to_print()) { return }
  name = Name.read(text) else panic("it was refused")
  expect text.contains(name.text) and text.replace(name.text, "").is_blank()
  expect Name.read("{name}") == name
}
