// What a reviewer should know that a template's blanks could make. Nothing is decided by these.
import ./wording { Part }

pub type Warning = link

pub fn of(parts: [Part]) -> List<Warning> {
  var found = List<Warning>()
  if can_make_link(parts) { found.push(:link) }
  found
}

// ## Links
// Every blank can be filled without a space, so only fixed text has to end a word.

fn can_make_link(parts: [Part]) -> Bool {
  var word = Word {}
  for part in parts {
    word = word.after(part)
    if word.is_link() { return true }
  }

  false
}

// What the parts since the last fixed space or line break can make.
data Word { has_blank: Bool = false, has_dot_and_letter: Bool = false, ends_in_dot: Bool = false }

fn Word.is_link(self) -> Bool { @has_blank and @has_dot_and_letter }

fn Word.after(self, part: Part) -> Word {
  match part {
    :fixed(' ' | '\n' | '\r') => Word {}
    :fixed(c) => Word {
      has_blank: @has_blank,
      has_dot_and_letter: @has_dot_and_letter or (@ends_in_dot and c is 'A'..='Z' | 'a'..='z'),
      ends_in_dot: c == '.',
    }
    // An amount's dot always has a digit after it, so only free text has one that counts.
    :blank(blank) => Word {
      has_blank: true,
      has_dot_and_letter: @has_dot_and_letter
        or (@ends_in_dot and blank.kind is :code | :name | :text)
        or (blank.kind is :text and blank.max >= 2),
      ends_in_dot: blank.kind is :text,
    }
  }
}
