// A comparison may run out of work, so no claim can promise that a cover is found. These tests draw
// templates of the size that businesses write, and expect that it always is.
import random { Rng }
import ./blank { Kind }
import ./looseness
import ./template { Signature }

// What may come before a blank. Many of these could also be part of the blank before them.
const gaps: List<Text> = [
  "",
  " ",
  ", ",
  ". ",
  "-",
  "/",
  " on ",
  " at ",
  " KES ",
  " Ksh",
  " Ref ",
  " sent to ",
  ". Your new balance is ",
  "\nUmepokea ",
]

// Returns a template that a reviewer could approve, and another that it covers.
fn draw_pair(edit rng: Rng) -> (Wording, Wording) {
  loop {
    var wide = "Dear valued customer", narrow = copy wide
    for _ in 0..=rng.below(10) {
      gap = gaps[rng.below(gaps.size)]
      kind = Kind.all[rng.below(Kind.all.size)]
      room = draw_room(edit rng, kind)
      wide += gap + written(kind, room)
      narrow += gap + draw_narrower(edit rng, kind, room)
    }

    wording = Wording.parse(wide)
    if looseness.problems(wording.parts).is_empty() { return (wording, Wording.parse(narrow)) }
  }
}

fn draw_room(edit rng: Rng, kind: Kind) -> Int {
  match kind {
    :date => 10
    :phone => 13
    :time => 5
    :amount | :code | :digits => 4 + rng.below(12)
    :text | :name => 10 + rng.below(31)
  }
}

fn written(kind: Kind, room: Int) -> Text {
  if kind is :date | :phone | :time { "\{{kind.name}}" } else { "\{{kind.name}:{room}}" }
}

// Returns something to write in place of a blank, which makes no message that the blank doesn't.
fn draw_narrower(edit rng: Rng, kind: Kind, room: Int) -> Text {
  match (rng.below(4), kind) {
    (0, _) => written(kind, room)
    (1, _) => written(kind, 1 + rng.below(room))
    (_, :date) => "29/02/2028"
    (_, :amount) => "0.50"
    (_, :digits) => "00" + written(:digits, room - 2)
    (_, :phone) => `07{digits:8-8}`
    (_, :time) => `1{digits:1}:30`
    (2, :code) => written(:digits, room)
    (_, :code) => "QK" + written(:code, room - 2)
    (2, :name) => "Ng'ang'a"
    (_, :name) => "{written(:name, room / 2)} {written(:name, room / 2 - 1)}"
    (_, :text) => draw_phrase(edit rng, room)
  }
}

// Returns blanks of any kind, with spaces between them, that take at most this much room.
fn draw_phrase(edit rng: Rng, room: Int) -> Text {
  kind = Kind.all[rng.below(Kind.all.size)]
  used = draw_room(edit rng, kind)
  if used + 2 > room { return written(:code, room) }
  "{written(kind, used)} {draw_phrase(edit rng, room - used - 1)}"
}

// Whether the new template skips review, if its sender has just this one approval.
fn is_recognized(approved: Wording, new: Wording) -> Bool {
  var template = Template(approved, :transactional, Moment.epoch()), state = State {}
  template.sign(Signature { reviewer: "amina", at: Moment.epoch() })
  state.templates.put(("DUKA", "1"), template)
  for_template(state, "DUKA", new, :transactional) == "1"
}

test "an ordinary template covers itself and narrower ones" (seed: u64) {
  var rng = random.new(seed)
  for _ in 0..3 {
    (wide, narrow) = draw_pair(edit rng)
    expect is_recognized(wide, wide) and is_recognized(wide, narrow)
  }
}

// These were drawn once in 20,000 times, and used to run out of work.
test "blanks that run into an amount are recognized" {
  for source in [
    ` on {amount:15}{text:12}{date} sent to {code:4}/{text:16} Ksh{amount:13} {date}/{amount:15} Ref {date} Ksh{date}`,
    ` {code:8} {amount:15}. {code:15} on {amount:10}{amount:14}{amount:10}{date} sent to {text:21}`,
  ] {
    wording = Wording.parse("Dear valued customer" + source)
    expect is_recognized(wording, wording)
  }

  expect is_recognized(
    Wording.parse(
      `Your new balance is {text:22}{amount:14}{date} at {code:10}/{code:7}. {date} Ref {date}`
    ),
    Wording.parse(
      `Your new balance is {text:6}{amount:14}{date} at {code:10}/QK{code:5}. 29/02/2028 Ref 29/02/2028`
    ),
  )
}
