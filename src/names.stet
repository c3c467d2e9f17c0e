// The name of an employee or a bonus. Rows belong together only if their names are equal.
import unicode

// Names are printed as they are, so one mustn't be able to control the terminal.
pub data Name { text: Text } where is_name(text)

fn is_name(text: Str) -> Bool {
  not text.is_blank()
    and trimmed(text).size == text.size
    and not text.chars.any(c => c.is_unsafe_to_print())
}

// Pasted text often ends in a space that has no break or no width, and that nobody can see.
fn trimmed(text: Str) -> Str {
  unicode.trim_where(text, c => c.is_space() or c is '\u{200b}' | '\u{2060}' | '\u{feff}')
}

pub Name is Shown {
  fn text(self) -> Text { @text }
}

pub Name is FromText {
  misfit = "can't be blank or have control characters"

  fn read(text: Str) -> Name? {
    name = trimmed(text)
    if is_name(name) { Name { text: name } } else { none }
  }
}
