// A slow, plain version of the rules in README.md, for tests to compare the real one with. It calls
// none of the real code.
import time
import unicode
import ./blank { Blank, Kind }
import ./wording { Part }

// Tries every way of cutting the message up.
pub fn fits(parts: [Part], message: Str) -> Bool {
  match parts.first() {
    none => message.is_empty()
    some(:fixed(c)) => message.strip_prefix("{c}") is some(rest) and fits(parts[1..], rest)
    some(:blank(blank)) => {
      var value = ""
      for c in message.chars {
        value.push_char(c)
        is_allowed = blank.min <= value.char_count() <= blank.max and is_value(blank.kind, value)
        if is_allowed and fits(parts[1..], message[value.size..]) { return true }
      }

      false
    }
  }
}

pub fn is_value(kind: Kind, value: Str) -> Bool {
  match kind {
    :amount => is_amount(value)
    :date => is_date(value)
    :code => value.bytes.all(byte => byte.is_letter() or byte.is_digit())
    :text => not value.chars.any(c => c.is_unsafe_to_print())
    :digits => is_digits(value, 1, value.size)
    :phone => is_phone(value)
    :time => is_time(value)
    :name => is_name(value)
  }
}

fn is_digits(text: Str, fewest: Int, most: Int) -> Bool {
  fewest <= text.size <= most and text.bytes.all(byte => byte.is_digit())
}

fn is_amount(value: Str) -> Bool {
  (shillings, cents) = value.cut('.')
  if cents is some(digits) and not is_digits(digits, 1, 2) { return false }
  if shillings.starts_with("0") { return shillings == "0" }

  (first, others) = shillings.cut(',')
  groups = others else return is_digits(first, 1, first.size)
  is_digits(first, 1, 3) and groups.split(',').all(group => is_digits(group, 3, 3))
}

fn is_date(value: Str) -> Bool {
  [day, month, year] = value.split('/').list() else return false
  is_digits(day, 2, 2)
    and is_digits(month, 2, 2)
    and is_digits(year, 4, 4)
    and time.Date.read("{year}-{month}-{day}") is some(date)
    and 1900 <= date.year <= 2099
}

fn is_phone(value: Str) -> Bool {
  ["07", "01", "2547", "2541", "+2547", "+2541"].any(prefix => {
    value.strip_prefix(prefix) is some(rest) and is_digits(rest, 8, 8)
  })
}

fn is_time(value: Str) -> Bool {
  [hour, minute] = value.split(':').list() else return false
  is_digits(hour, 2, 2) and is_digits(minute, 2, 2) and hour <= "23" and minute <= "59"
}

fn is_name(value: Str) -> Bool {
  words = value
    .replace("-", " ")
    .replace("'", " ")
    .replace("’", " ")
    .split(' ')
    .map(word => word.char_list())
  words.all(word => not word.is_empty() and word.all(c => is_letter(Int(c))))
}

fn is_letter(code: Int) -> Bool {
  code is 0x41..=0x5a | 0x61..=0x7a | 0xc0..=0xd6 | 0xd8..=0xf6 | 0xf8..=0x17f
}

// A character of a message, and whether a blank supplied it.
pub data Marked { c: Char, is_supplied: Bool }

// Every way to fill the blanks from this alphabet, and with a few dates, phones and times.
pub fn fillings(parts: [Part], alphabet: Str) -> List<List<Marked>> {
  first = parts.first() else return [[]]
  values: List<Text> = match first {
    :fixed(c) => ["{c}"]
    :blank(Blank { kind: :date, .. }) => ["29/02/2028"]
    :blank(Blank { kind: :phone, .. }) => ["0712345678", "+254112345678"]
    :blank(Blank { kind: :time, .. }) => ["09:05"]
    :blank(blank) => texts(alphabet, blank.max).filter(value => fits([first], value))
  }

  rests = fillings(parts[1..], alphabet)
  values.flat_map(value => {
    marked = value.chars.map(c => Marked { c, is_supplied: first is :blank(_) })
    rests.map(rest => marked + rest)
  })
}

fn as_seen(message: [Marked]) -> List<Marked> {
  message.filter(marked => not unicode.is_default_ignorable(marked.c))
}

pub fn has_supplied_link(message: [Marked]) -> Bool {
  as_seen(message).split_where(marked => marked.c is ' ' | '\n' | '\r').any(run => {
    var is_link = run.map(marked => "{marked.c}").join("").contains("://")
    for at in 1..run.size {
      if run[at - 1].c == '.' and run[at].c is 'a'..='z' | 'A'..='Z' { is_link = true }
    }

    is_link and run.any(marked => marked.is_supplied)
  })
}

pub fn has_supplied_number(message: [Marked]) -> Bool {
  as_seen(message)
    .split_where(marked => marked.c is not '0'..='9')
    .any(run => run.size >= 10 and run.any(marked => marked.is_supplied))
}

// Every way to join from one to `most` of these pieces.
pub fn joinings(pieces: [Text], most: Int) -> List<Text> {
  var all = List<Text>(), last: List<Text> = [""]
  for _ in 0..most {
    last = last.flat_map(text => pieces.map(piece => text + piece))
    all.extend(last)
  }

  all
}

// Every text of up to `longest` characters from the alphabet.
pub fn texts(alphabet: Str, longest: Int) -> List<Text> {
  joinings(alphabet.chars.map(c => "{c}"), longest) + [""]
}
