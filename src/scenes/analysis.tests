// What a reviewer is told of a template in its `analysis`.
import server/scenarios { kill, start }
import ./helpers { Shop, open_shop, receipt, with_server }

with scenarios

const fees_notice = `Dear {name:25}, fees for {name:25} adm {digits:8} for term {digits:1} are KES `
  + `{amount:9}. Paybill {digits:7}, account {code:8}.`

fn Shop.warnings_of(self, text: Str) -> Text {
  reply = @submit(text)
  expect reply.text_at("status") == "pending"
  reply.json_at("analysis.warnings")
}

// ## Measures and looseness

test "a submitted template is measured, and waits for review" {
  with_server(() => {
    duka = open_shop("My Duka")
    reply = duka.submit(receipt)
    expect reply.status() == 201 and reply.text_at("status") == "pending"
    expect reply.json_at("analysis")
      == `{"min_length":44,"max_length":75,"plain_sms_parts":1,"max_sms_parts":2,`
        + `"uncontrolled_length":28,"uncontrolled_percent":38,"longest_uncontrolled_stretch":20,`
        + `"problems":[],"warnings":["link","phone_number"]}`

    kill()
    start([])
    expect duka.client.get("{duka.templates()}/{reply.text_at("id")}").body == reply.body
  })
}

test "a loose template is caught, and says why" {
  with_server(() => {
    reply = open_shop("DUKA").submit(`Hi {text:30}`)
    expect reply.text_at("status") == "too_loose"
    expect reply.text_at("analysis.problems.0.code") == "too_little_fixed_text"
  })
}

test "a school fees notice isn't too loose" {
  with_server(() => {
    reply = open_shop("DUKA").submit(fees_notice)
    expect reply.text_at("status") == "pending"
    expect reply.json_at("analysis")
      == `{"min_length":68,"max_length":144,"plain_sms_parts":1,"max_sms_parts":3,`
        + `"uncontrolled_length":58,"uncontrolled_percent":41,"longest_uncontrolled_stretch":25,`
        + `"problems":[],"warnings":[]}`
  })
}

test "names make a stretch, which a time doesn't end" {
  with_server(() => {
    duka = open_shop("DUKA")
    text = `Dear {name:21} {time} {name:20}, welcome to our shop.`
    loose = duka.submit(text)
    expect loose.text_at("status") == "too_loose" and loose.int_at("analysis.problems.size") == 1
    expect loose.text_at("analysis.problems.0.code") == "long_stretch"
    expect duka.submit(text.replace("21", "20")).text_at("status") == "pending"
  })
}

test "a name's SMS parts allow for any of its letters, but not for emoji" {
  with_server(() => {
    duka = open_shop("DUKA")
    full = duka.submit(`Dear {name:39}, your parcel has arrived.`)
    expect full.int_at("analysis.max_length") == 70 and full.int_at("analysis.max_sms_parts") == 1
    over = duka.submit(`Dear {name:40}, your parcel has arrived.`)
    expect over.int_at("analysis.max_sms_parts") == 2
      and over.int_at("analysis.plain_sms_parts") == 1
  })
}

// ## Warnings

test "a reviewer is warned of the links and phone numbers that blanks can make" {
  with_server(() => {
    duka = open_shop("DUKA")
    for (text, warnings) in [
      (`Dear {text:25}, welcome.`, `["link","phone_number"]`),
      (`Dear {text:9}, welcome.`, `["link"]`),
      (`See bit.ly/{digits:4} today`, `["link"]`),
      (`Visit {name:9}.com today`, `["link"]`),
      (`Visit duka{text:1}com today`, `["link"]`),
      (`Pay KES {amount:10} today`, `["phone_number"]`),
      (`Call 0{amount:9} today`, `["phone_number"]`),
      (`Ref {digits:5}{digits:5} today`, `["phone_number"]`),
      (`Ref {digits:5}-{digits:5} today`, "[]"),
      (`Grade {text:1} today`, "[]"),
      (`Pay Ksh.{amount:9} by {date}.`, "[]"),
      (`Dear {name:25}, see duka.co.ke or call 0712345678.`, "[]"),
    ] {
      reply = duka.submit(text)
      expect reply.text_at("status") == "pending" and reply.json_at("analysis.warnings") == warnings
    }
  })
}

test "an invisible character hides no warning" {
  with_server(() => {
    duka = open_shop("DUKA")
    for invisible in ["\u{200b}", "\u{ad}", "\u{feff}", "\u{fe0f}", "\u{e0020}"] {
      for gap in [invisible, invisible.repeat(2)] {
        expect duka.warnings_of("Please call 07{gap}\{digits:8}") == `["phone_number"]`
        expect duka.warnings_of("Pay at bit.{gap}ly/\{code:6}") == `["link"]`
        expect duka.warnings_of("Please call 07{gap}\{digits:7}") == "[]"
      }
    }
  })
}

test "a run of characters that has :// is a link" {
  with_server(() => {
    duka = open_shop("DUKA")
    for (text, warnings) in [
      (`Pay us at http://41.90.{digits:3}.{digits:3}/{code:6}`, `["link"]`),
      ("Pay us at http:\u{200b}//\{digits:9}", `["link"]`),
      (`Pay us at http:/{text:1}{digits:8}`, `["link"]`),
      (`Pay at http://41.90.1.2/x by {date}`, "[]"),
      (`Pay us at 41.90.{digits:3}.{digits:3}/pay`, "[]"),
      (`Paid KES {amount:9} on {date} at {time}.`, "[]"),
    ] {
      expect duka.warnings_of(text) == warnings
    }
  })
}
