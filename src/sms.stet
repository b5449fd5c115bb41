// How many SMS parts a template's longest message is sent in (3GPP TS 23.038 and 23.040).
import ./wording { Part, filled }

const gsm_basic = "@£$¥èéùìòÇ\nØø\rÅåΔ_ΦΓΛΩΠΨΣΘΞÆæßÉ !\"#¤%&'()*+,-./0123456789:;<=>?"
  + "¡ABCDEFGHIJKLMNOPQRSTUVWXYZÄÖÑÜ§¿abcdefghijklmnopqrstuvwxyzäöñüà"

const gsm_escaped = "\u{c}^\{}\\[~]|€"

// With every blank full of ordinary letters or digits.
pub fn plain_parts(parts: [Part]) -> Int { count_parts(filled(parts, free_text: 'a')) }

// With every blank full, and free text at its most costly. Any character of an amount, a date or a
// code costs the same as a digit.
pub fn max_parts(parts: [Part]) -> Int { count_parts(filled(parts, free_text: '🙂')) }

// One character from outside the GSM alphabet has the whole message sent in UTF-16.
fn count_parts(message: [Char]) -> Int {
  if message.all(c => gsm_basic.chars.has(c) or gsm_escaped.chars.has(c)) {
    pack(message.map(c => if gsm_escaped.chars.has(c) { 2 } else { 1 }), alone: 160, joined: 153)
  } else {
    pack(message.map(c => if Int(c) > 0xffff { 2 } else { 1 }), alone: 70, joined: 67)
  }
}

// A part holds fewer units when it's joined to others, and a character is never split between two.
fn pack(widths: [Int], alone: Int, joined: Int) -> Int {
  if widths.sum() <= alone { return 1 }

  var count = 1, used = 0
  for width in widths {
    if used + width > joined {
      count += 1
      used = 0
    }

    used += width
  }

  count
}
