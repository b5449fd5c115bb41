// Data that earlier builds wrote still opens, and means what it did. This build can't write those
// stores again, so keep their bytes as they are.
import server/scenarios
import ./helpers {
  Shop, approval_of, approve, conflict_in, expect_verdicts, move_to_tight, paths_of, replace_key,
  revoke, staff, status_of, with_key, with_server_on,
}

with scenarios

// ## Before the limits on blanks and leading zeros

// A build from before those two limits wrote this. In it, DUKA has "{date} " 41 times approved,
// then "Your code is {code:06}." pending, and then "Your code is {code:6}." returned.
const data_before_template_limits = embed "data_before_template_limits/"

test "templates from before the limits still open, can be decided on, and pass messages" {
  with_server_on(data_before_template_limits, () => {
    page = staff("amina").get("/senders/DUKA/templates")
    padded = "/senders/DUKA/templates/{page.text_at("templates.1.id")}"
    dates = "/senders/DUKA/templates/{page.text_at("templates.2.id")}"
    expect page.text_at("templates.1.text") == `Your code is {code:06}.`
    expect page.text_at("templates.1.earlier_objections.0.id") == page.text_at("templates.0.id")

    expect approve("amina", padded).text_at("status") == "approved"
    expect approval_of("DUKA", "Your code is 123456.") == padded
    expect approval_of("DUKA", "08/01/2027 ".repeat(41)) == dates
    expect revoke("amina", dates).text_at("status") == "revoked"
  })
}

// ## Before names and warnings

// A build from before names and warnings wrote this, with one template approved for DUKA.
const data_before_warnings = embed "data_before_warnings/"

test "a template from before the warnings has them, and is otherwise as it was" {
  with_server_on(data_before_warnings, () => {
    duka = replace_key("DUKA")
    page = duka.client.get(duka.templates())
    id = page.text_at("templates.0.id")
    expect page.text_at("templates.0.text") == `Dear {text:25}, welcome.`
    expect page.text_at("templates.0.status") == "approved"
    expect page.json_at("templates.0.analysis")
      == `{"min_length":16,"max_length":40,"plain_sms_parts":1,"max_sms_parts":1,`
        + `"uncontrolled_length":25,"uncontrolled_percent":63,"longest_uncontrolled_stretch":25,`
        + `"problems":[],"warnings":["link","phone_number"]}`
    expect approval_of("DUKA", "Dear win at bit.ly/x9, welcome.") == "{duka.templates()}/{id}"

    tighter = duka.submit(`Dear {name:25}, welcome.`)
    expect tighter.text_at("status") == "covered" and tighter.text_at("covered_by") == id
    expect tighter.json_at("analysis.warnings") == "[]"
  })
}

// ## Before a covered template could be approved

// Builds that couldn't approve a covered template wrote this. DUKA has `wide_otp` approved and
// `tight_otp` covered. SOKO has "{text:30}ʼʼ{text:30} from your own Soko shop" approved, from when
// ʼ counted as a letter. That covers the same with two "{name:30}", and then with two "{name:20}".
const data_before_covered_approvals = embed "data_before_covered_approvals/"

test "a template that an earlier build saved as covered can be approved" {
  with_server_on(data_before_covered_approvals, () => {
    paths = paths_of("DUKA")
    expect paths.map(path => status_of(path)) == ["approved", "covered"]
    move_to_tight(paths[0], paths[1])
  })
}

test "of the templates that a loose approval covers, only a tight one can be approved" {
  with_server_on(data_before_covered_approvals, () => {
    [cover, loose, tight] = paths_of("SOKO") else panic("SOKO has three templates")
    expect conflict_in(approve("amina", loose)) == "too_loose"
    shown = staff("amina").get(loose)
    expect shown.text_at("status") == "covered" and shown.json_at("signatures") == "[]"

    expect approve("amina", tight).text_at("status") == "approved"
    _ = revoke("amina", cover)
    message = "Annʼʼ_ from your own Soko shop"
    expect approval_of("SOKO", message.replace("_", "a".repeat(20))) == tight
    expect approval_of("SOKO", message.replace("_", "a".repeat(21))) is none
    expect conflict_in(approve("amina", loose)) == "not_pending"
  })
}

// ## Before a new key renewed the quota

// A build that read invisible characters as any others, and never renewed a quota, wrote this. DUKA
// had "Pay at bit.ly/{code:6}" approved, with U+200B after the dot. Its key was then replaced, and
// it submitted "Hello".
const data_before_renewed_quotas = embed "data_before_renewed_quotas/"

// DUKA's key in `data_before_renewed_quotas`.
const saved_key = "b49c50b4252ee1abc122694c625ba5ea"

test "a saved template shows the warning that it hid, and is otherwise as it was" {
  with_server_on(data_before_renewed_quotas, () => {
    path = paths_of("DUKA")[0]
    expect status_of(path) == "approved"
    expect_verdicts("Pay at bit._ly/x9", ["\u{200b}"], [""])
    expect staff("amina").get(path).json_at("analysis")
      == `{"min_length":16,"max_length":21,"plain_sms_parts":1,"max_sms_parts":1,`
        + `"uncontrolled_length":6,"uncontrolled_percent":29,"longest_uncontrolled_stretch":6,`
        + `"problems":[],"warnings":["link"]}`
  })
}

test "all of a saved sender's templates count, until its key is next replaced" {
  set_time_limit(5m)
  with_server_on(data_before_renewed_quotas, () => {
    duka = Shop { sender: "DUKA", client: with_key("DUKA", saved_key) }
    duka.flood(4998)
    duka.expect_no_room()
    expect replace_key("DUKA").submit("Hello").status() == 201
  })
}
