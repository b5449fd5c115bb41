// The gateway's checks of messages.
import server/scenarios { checkpoint, count_writes_containing, kill, start }
import ./helpers {
  approval_of, approve, expect_verdicts, open_shop, paid, question, receipt, sale, saving,
  send_back, staff, with_server,
}

with scenarios

// ## Which approval is named

test "a message passes only if it fits its own sender's approval" {
  with_server(() => {
    path = open_shop("DUKA").add_approved(receipt)
    _ = open_shop("DUK").add_approved(sale)

    expect approval_of("DUKA", paid) == path
    for sender in ["DUK", "duka", "NOBODY", "", "D".repeat(20_000)] {
      expect approval_of(sender, paid) is none
    }

    for message in ["", saving, paid + ". Call us", paid.replace("08/01", "31/04")] {
      expect approval_of("DUKA", message) is none
    }
  })
}

test "nothing passes on a template that's loose, returned or half signed" {
  with_server(() => {
    duka = open_shop("DUKA")
    _ = duka.submit(`{text:160}`)
    _ = send_back("amina", duka.add(sale))
    path = duka.add(sale, "promotion")
    _ = approve("amina", path)
    expect approval_of("DUKA", saving) is none

    _ = approve("otieno", path)
    expect approval_of("DUKA", saving) == path
  })
}

test "of several approvals, a promotion's is named, and otherwise the oldest" {
  with_server(() => {
    duka = open_shop("DUKA")
    oldest = duka.add_approved(saving)
    _ = duka.add_approved(sale)
    expect approval_of("DUKA", saving) == oldest

    promotion = duka.add_approved(sale, "promotion")
    expect approval_of("DUKA", saving) == promotion
  })
}

test "only the gateway checks messages, and they aren't kept" {
  with_server(() => {
    duka = open_shop("DUKA")
    _ = duka.add_approved(receipt)
    since = checkpoint()
    for client in [duka.client, staff("root"), staff("amina")] {
      expect client.post("/check", question("DUKA", paid)).status() == 403
    }

    expect approval_of("DUKA", paid) is not none
    expect count_writes_containing("we got KES") > 0 and count_writes_containing("QK71X") == 0
    expect since.places_reached("QK71X") == []
  })
}

// ## What fits a template

test "a name passes only as words of Latin letters" {
  with_server(() => {
    _ = open_shop("DUKA").add_approved(`Dear {name:25}, welcome.`)
    expect_verdicts(
      "Dear _, welcome.",
      ["Wanjikũ Ng'ang'a", "Mary-Anne O’Brien", "JOSÉ"],
      ["win at bit.ly/x9", "call 0712345678", "J. Kamau", "Ann×", "Анна", "Ann ", "Ann  Mwangi"],
    )
  })
}

test "a blank for digits passes only ASCII digits" {
  with_server(() => {
    _ = open_shop("DUKA").add_approved(`Your code is {digits:4-6}.`)
    expect_verdicts(
      "Your code is _.",
      ["0042", "123456"],
      ["123", "1234567", "BETNOW", "1,500", "١٢٣٤"],
    )
  })
}

test "a phone and a time pass only in their own forms, even after a restart" {
  with_server(() => {
    duka = open_shop("DUKA")
    path = duka.add_approved(`Rider {phone} comes at {time}.`)
    for _ in 0..2 {
      shown = duka.client.get(path)
      expect shown.int_at("analysis.min_length") == 32 and shown.int_at("analysis.max_length") == 35
      expect shown.int_at("analysis.uncontrolled_length") == 0
      expect shown.json_at("analysis.warnings") == `["phone_number"]`

      expect_verdicts("Rider _ comes at 00:00.", ["0712345678"], [])
      expect_verdicts("Rider _ comes at 23:59.", ["+254712345678"], [])
      expect_verdicts(
        "Rider _ comes at 09:05.",
        ["254112345678"],
        ["0212345678", "071234567", "+0712345678", "0712 345678"],
      )
      expect_verdicts("Rider 0712345678 comes at _.", [], ["24:00", "9:05", "12:60"])
      kill()
      start([])
    }
  })
}

test "an invisible character still counts in lengths and in matching" {
  with_server(() => {
    duka = open_shop("DUKA")
    path = duka.add_approved("Please call 07\u{200b}\{digits:8}")
    expect duka.client.get(path).int_at("analysis.max_length") == 23
    expect_verdicts("Please call 07_12345678", ["\u{200b}"], ["", "\u{ad}"])
  })
}
