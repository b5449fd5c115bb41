import ./wording { Wording }

fn parts_for(message: Str) -> Int { count_parts(message.char_list()) }

test "the alphabet is the standard's" {
  // In the order of its table, without the escape.
  basic = "@£$¥èéùìòÇ\nØø\rÅåΔ_ΦΓΛΩΠΨΣΘΞÆæßÉ !\"#¤%&'()*+,-./0123456789:;<=>?"
    + "¡ABCDEFGHIJKLMNOPQRSTUVWXYZÄÖÑÜ§¿abcdefghijklmnopqrstuvwxyzäöñüà"
  expect Set.of(basic.char_list()).size == 127

  every_char = List.filled_by(0x110000, code => u32(code)).filter_map(code => Char.of(code))
  expect every_char.filter(c => is_basic(c)) == basic.char_list().sorted()
  expect every_char.filter(c => is_escaped(c)) == "\u{c}[\\]^\{|}~€".char_list()
}

test "a part holds fewer characters once there are several" {
  for (length, count) in [(160, 1), (161, 2), (306, 2), (307, 3)] {
    expect parts_for("a".repeat(length)) == count
  }

  for (length, count) in [(70, 1), (71, 2), (134, 2), (135, 3)] {
    expect parts_for("ũ" + "a".repeat(length - 1)) == count
  }
}

test "a wide character counts twice, and isn't split" {
  expect parts_for("€".repeat(80)) == 1 and parts_for("€".repeat(81)) == 2
  expect parts_for("€".repeat(152)) == 2 and parts_for("€".repeat(153)) == 3
  expect parts_for("🙂".repeat(66)) == 2 and parts_for("🙂".repeat(67)) == 3
}

test "a lone message holds 70 units of UTF-16, in which an escaped character takes one" {
  expect parts_for("🙂".repeat(35)) == 1 and parts_for("🙂".repeat(35) + "a") == 2
  expect parts_for("ũ" + "€".repeat(69)) == 1 and parts_for("\u{ffff}".repeat(70)) == 1
}

test "a name may need UTF-16, but never two units for a character" {
  for (length, plain, most) in [(70, 1, 1), (71, 1, 2), (134, 1, 2), (160, 1, 3)] {
    parts = Wording.parse("\{name:{length}}").parts
    expect plain_parts(parts) == plain and max_parts(parts) == most
  }
}

test "free text can cost more than plain letters, and a code can't" {
  with_text = Wording.parse("a".repeat(140) + `{text:20}`).parts
  expect plain_parts(with_text) == 1 and max_parts(with_text) == 3

  with_code = Wording.parse("a".repeat(140) + `{code:20}`).parts
  expect plain_parts(with_code) == 1 and max_parts(with_code) == 1
}
