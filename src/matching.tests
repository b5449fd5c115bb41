import ./model
import ./wording { Wording }

fn passes(template: Str, message: Str) -> Bool {
  matches(Wording.parse(template).parts, message.char_list())
}

const receipt = `Dear {text:12}, KES {amount:8} was paid on {date}. Ref {code:4-6}`
const paid = "Dear Wanjirũ, KES 1,500.00 was paid on 08/01/2027. Ref QK71"

test "a filled template passes" { expect passes(receipt, paid) }

test "fixed text has to match exactly" {
  for (from, to) in [
    ("Dear", "dear"),
    ("Dear", " Dear"),
    ("was ", "was  "),
    ("KES", "K\u{415}S"),
    ("QK71", "QK71\n"),
  ] {
    expect not passes(receipt, paid.replace(from, to))
  }
}

test "a blank has to obey its type" {
  for (from, to) in [
    ("1,500.00", "15,00.00"),
    ("08/01", "30/02"),
    ("QK71", "QK-71"),
    ("Wanjirũ", "A\nB"),
  ] {
    expect not passes(receipt, paid.replace(from, to))
  }
}

test "a blank has to obey its length, in characters" {
  length = each(0..14)
  expect passes(receipt, paid.replace("Wanjirũ", "ũ".repeat(length))) == (1 <= length <= 12)
  expect passes(receipt, paid.replace("QK71", "7".repeat(length))) == (4 <= length <= 6)
}

test "a blank may hold the fixed text that follows it" {
  expect passes(`{text:20} paid {amount:8}.`, "Pre paid Ltd paid 1.50.")
}

test "blanks that could end anywhere don't take long" {
  // A template that was saved before the limit on blanks may have this many.
  parts = List.filled(99, Wording.parse(`{text:16}`).parts[0]) + Wording.parse("!").parts
  expect not matches(parts, "a".repeat(800).char_list())
  expect matches(parts, ("a".repeat(800) + "!").char_list())
}

test "every small template and message agree with the model" {
  pieces: List<Text> = ["1", ".", `{amount:3}`, `{code:2-3}`, `{text:2}`]
  expect_agreement(pieces, model.texts("01a.", 5))
}

test "so do those with names and digits" {
  pieces: List<Text> = ["a", " ", `{name:3}`, `{name:2-4}`, `{digits:2}`]
  expect_agreement(pieces, model.texts("0aũ ", 5))
}

fn expect_agreement(pieces: [Text], messages: [Text]) {
  for template in model.joinings(pieces, 3) {
    parts = Wording.parse(template).parts
    for message in messages {
      expect matches(parts, message.char_list()) == model.fits(parts, message)
    }
  }
}

test "a template fits its own longest message" (first: Part, second: Part) {
  message = wording.filled([first, second], free_text: each('a', '🙂'))
  expect matches([first, second], message) and message.size == wording.max_length([first, second])
}
