import ./wording { Wording }

fn parts_for(message: Str) -> Int { count_parts(message.char_list()) }

expect Set.of(gsm_basic.char_list()).size == 127  // The 128th is the escape.

test "a part holds fewer characters once there are several" {
  for (length, count) in [(160, 1), (161, 2), (306, 2), (307, 3)] {
    expect parts_for("a".repeat(length)) == count
  }

  for (length, count) in [(70, 1), (71, 2), (134, 2), (135, 3)] {
    expect parts_for("ũ" + "a".repeat(length - 1)) == count
  }
}

test "a wide character counts twice, and isn't split" {
  expect parts_for("€".repeat(80)) == 1 and parts_for("€".repeat(81)) == 2
  expect parts_for("€".repeat(152)) == 2 and parts_for("€".repeat(153)) == 3
  expect parts_for("🙂".repeat(66)) == 2 and parts_for("🙂".repeat(67)) == 3
}

test "only free text can cost more than plain letters" {
  with_text = Wording.parse("a".repeat(140) + `{text:20}`).parts
  expect plain_parts(with_text) == 1 and max_parts(with_text) == 3

  with_code = Wording.parse("a".repeat(140) + `{code:20}`).parts
  expect plain_parts(with_code) == 1 and max_parts(with_code) == 1
}
