import ./model

fn is_value(kind: Kind, value: Str) -> Bool {
  var scan = kind.start()
  for c in value.chars { scan = scan.next(c) else return false }
  scan.is_complete()
}

test "amounts" {
  expect is_value(:amount, each("0", "0.5", "1500", "1,500", "12,345,678.90"))
}

test "what isn't an amount" {
  value = each("", "0712345678", "1,50", "1500,000", "1.", ".5", "1.234", "-5", "1 500", "\u{663}")
  expect not is_value(:amount, value)
}

test "every short amount agrees with the model" {
  for value in model.texts("09,.", 8) + model.texts("1,", 12) + model.texts("0123456789/:,.", 3) {
    expect is_value(:amount, value) == model.is_value(:amount, value)
  }
}

test "every day and month agrees with the calendar" {
  for year in [2027, 2028] {
    for n in 0..10_000 {
      value = "{(n / 100).zero_pad(2)}/{(n % 100).zero_pad(2)}/{year}"
      expect is_value(:date, value) == model.is_value(:date, value)
    }
  }
}

test "every year agrees with the calendar" {
  for day in ["28/02", "29/02", "29/03"] {
    for year in 0..10_000 {
      value = "{day}/{year.zero_pad(4)}"
      expect is_value(:date, value) == model.is_value(:date, value)
    }
  }
}

test "a date has one format" {
  expect is_value(:date, "08/01/2027")
  expect not is_value(
    :date,
    each("8/1/2027", "08/01/27", "08-01-2027", "08/01/20270", "08/01/02027"),
  )
}

test "a code is ASCII letters and digits" {
  expect is_value(:code, "QK71xyZ09")
  expect not is_value(:code, each("A B", "bit.ly", "A-1", "\u{410}", "@", "[", "`", "\{", "/", ":"))
}

test "free text stays on its line and in its direction" {
  expect is_value(:text, "Ngũgĩ wa Thiong’o 🙂")
  expect not is_value(
    :text,
    each("a\nb", "a\rb", "a\tb", "\u{0}", "\u{85}", "\u{2028}", "\u{202e}"),
  )
}

test "digits are ASCII, and may begin with zeros" {
  expect is_value(:digits, each("0042", "0", "1234567890"))
  expect not is_value(:digits, each("1,500", "1.5", "-1", "1 2", "A", "/", ":", "\u{661}"))
}

test "every beginning of a phone, at every length, agrees with the model" {
  for prefix in model.texts("+0123456789", 3) + model.texts("+012457", 5) {
    for rest in ["3456789", "34567890", "345678901", "3456789012", "3456 7890", "3456789:"] {
      expect is_value(:phone, prefix + rest) == model.is_value(:phone, prefix + rest)
    }
  }
}

test "every time agrees with the model" {
  values = model.texts("/0123456789:", 5) + ["12:000", "012:00", "12.00", "12:00:00"]
  times = values.filter(value => is_value(:time, value))
  expect times == values.filter(value => model.is_value(:time, value)) and times.size == 24 * 60
}

test "every character in a name, and every short name, agrees with the model" {
  every_char = List.filled_by(0x110000, code => u32(code)).filter_map(code => Char.of(code))
  for value in every_char.map(c => "a{c}a") + model.texts("aũ -'’.", 5) {
    expect is_value(:name, value) == model.is_value(:name, value)
  }
}
