# Text message template review

Businesses that use a messaging gateway must have the wording of their text messages approved before
they send them. This HTTP service keeps those approvals. A business submits a *template*, which is fixed
text with blanks for such things as names, amounts and dates. A reviewer approves or returns it, and the
gateway then asks, of each message, whether it fits one of that business's approved templates.

Two kinds of template never reach the reviewers' queue. One skips review if an approved template already
*covers* it, which means that all of its messages fit that one. Another is stopped as *too loose* if its
blanks have enough room to hide any message.

## Trying it

Run these commands from this folder. They need `stet`, `jq` and `curl` 7.82 or later, and port 8080 has to
be free.

```sh
stet build

# Name the staff, each with a secret token of 16 characters or more.
export ADMIN_TOKENS=root:[REDACTED]
export REVIEWER_TOKENS=amina:[REDACTED],otieno:change-me-otieno-token
export GATEWAY_TOKENS=smsc:[REDACTED]

# Start the server on an empty data folder, and wait until it's up.
DATA=$(mktemp -d) tmp/main &
SERVER=$!
URL=http://127.0.0.1:8080
curl -s --retry 10 --retry-connrefused -o /dev/null $URL/healthz

# The admin registers a sender ID, and gets a key for its business.
KEY=$(curl -s $URL/senders -H 'Authorization: Bearer [REDACTED]' \
  --json '{"sender": "DUKA"}' | jq -r .key)

# The business submits a template.
ID=$(curl -s $URL/senders/DUKA/templates -H "Authorization: Bearer $KEY" \
  --json '{"category": "transactional", "text": "Dear {name:20}, we got KES {amount:9} on {date}."}' \
  | jq -r .id)

# A reviewer approves it.
curl -s -X POST $URL/senders/DUKA/templates/$ID/approve \
  -H 'Authorization: Bearer [REDACTED]' | jq .status

# The gateway asks about a message.
curl -s $URL/check -H 'Authorization: Bearer [REDACTED]' \
  --json '{"sender": "DUKA", "message": "Dear Wanjiku, we got KES 1,500.00 on 08/01/2027."}' | jq -c .

kill $SERVER
```

Among the server's log lines, you'll see `"approved"`, and then
`{"passes":true,"approval":{"id":"…","category":"transactional"}}`. A message that fits no approval gets
`{"passes":false}`, also with status 200. If it fits several, the oldest promotion is named, or else the
oldest template.

## Running it

The server listens on `HOST` (127.0.0.1) and `PORT` (8080), and keeps its data in the folder `DATA` (data).
**Back up that folder before you upgrade,** since an earlier release may refuse the data afterward.

These limits are worth knowing before you rely on it:
- Give each token one role, and each reviewer one name. A token that's listed under two roles gets just one
  of them. `amina` and `Amina` are two reviewers, who together can approve a promotion.
- `{name}` stops some real names, such as `J. Kamau`, and those with double spaces or combining accents.
- Approving a promotion relabels the transactional messages that fit it, so the gateway is told that they're
  promotions. The reviewer isn't warned of that.
- Letters that look like dots, such as `ㆍ`, count as fixed text. So a template with no readable word can be
  within the limits on looseness.
- A reviewer who mistypes a sender gets an empty list, and no error.
- One sender's flood can bury others in the queue, fill the server's memory or get others' checks refused.
  Thousands of overlapping approvals also make that sender's submissions and checks slow.
- If a crash damages the last write, that write is dropped at the next start, even if it was a revocation.

## What's proved, in short

A proof covers every input, while a test covers only those that it tries. These things are proved:
- A message passes just when it fits a template that's approved for its own sender.
- A template skips review only if all of its messages fit one approval of the same sender.
- An approval has a reviewer's signature, and a promotion's has two different reviewers'.
- A template that's too loose is never approved, though an earlier release may have approved one. A short
  scam can be within the limits, so a reviewer still has to judge the blanks.
- No template is ever reworded or removed.
- No message is longer, or takes more SMS parts, than the reviewer was told.

The proofs start from a template that has already been read into fixed text and blanks, and they trust the
library that stores the data. Those of a check and of a length are about the function that works out the
answer, and not the route that sends it.

That a template's text is read correctly is only tested, as are the exact forms of amounts, dates, names,
phones and times. So are signing in, the JSON of requests and replies, and that nothing acknowledged is lost
in a crash. That one business learns nothing of another's templates is partly proved and partly tested.
[The full account](#whats-proved-and-whats-tested-in-full) is at the end of this page.

`stet prove` checks the proofs, and `stet test --scripts` runs the tests. NOTES.md has the rules that must
always hold, and AGENTS.md says where things are in the code.

## Routes

| Route | Who | Body | What it does |
|-|-|-|-|
| `POST /senders` | admin | `sender` | Registers a sender ID, and shows its business's key once |
| `POST /senders/:sender/key` | admin | | Replaces that key, and renews the sender's quota |
| `POST /senders/:sender/templates` | its business | `text`, `category` | Submits a template |
| `GET /senders/:sender/templates` | its business, reviewer | | Lists its templates, newest first |
| `GET /senders/:sender/templates/:id` | its business, reviewer | | Shows one |
| `GET /queue` | reviewer | | Lists what's pending, oldest first |
| `POST …/templates/:id/approve` | reviewer | | Signs a pending or covered template |
| `POST …/templates/:id/return` | reviewer | `reason` | Returns a pending template |
| `POST …/templates/:id/revoke` | reviewer | `reason` | Takes an approval back |
| `POST /check` | gateway | `sender`, `message` | Says which approval covers a message |
| `GET /healthz` | anyone | | Says that the server is up |

A list takes `?limit=` (1 to 100, and 50 if it's left out) and `?from=`, which is the last page's `next`. An
error has an `error` code and a `message`. To retry a submission or a decision safely for about a day, send
an `Idempotency-Key` header. NOTES.md says what a repeat gets.

A sender may submit 5,000 templates, whatever becomes of them, and further ones get 409. Only those since its
key was last replaced count, so that's how an admin makes room after a stolen key or a retry loop. The
earlier templates stay as they are, so a sender may come to hold over 5,000.

## Templates

| Blank | What fills it |
|-|-|
| `{amount:9}` | A number such as `0.50`, `1500` or `1,500.75`, with no sign or leading zeros, and up to two decimals |
| `{date}` | A real date as `DD/MM/YYYY`, from 1900 to 2099 |
| `{code:6}` | ASCII letters and digits |
| `{text:20}` | Anything but line breaks, control characters and direction marks |
| `{digits:6}` | ASCII digits, which may begin with zeros |
| `{name:25}` | Words of letters, joined by a single space, `-`, `'` or `’`. Its letters are A to Z, a to z, and U+00C0 to U+017F except × and ÷ |
| `{phone}` | `0`, `254` or `+254`, then `7` or `1`, then eight ASCII digits |
| `{time}` | `HH:MM`, from 00:00 to 23:59 |

`:6` means 1 to 6 characters, `:4-6` means 4 to 6, and the most is 160. A length that begins with a zero
gets 400 `bad_length`, and a template of over 40 blanks gets 400 `too_many_blanks`, even if an approval
covers it. A date with a length gets 400 `date_with_length`, and a phone or a time with one gets 400
`unwanted_length`. All else is fixed text, where `{{` and `}}` stand for braces. The `category` is
`transactional`, which needs one reviewer's signature, or `promotion`, which needs two. Only an approved
promotion can cover a promotion.

| `status` | Meaning |
|-|-|
| `covered` | It skipped review, since each of its messages fits the approval in `covered_by`. A reviewer may still approve it |
| `too_loose` | It can't be approved, for the reasons in `analysis.problems` |
| `pending` | It's waiting for a signature. Those so far are in `signatures` |
| `approved` | Its messages pass |
| `returned`, `revoked` | A reviewer refused it or took its approval back, as `objection` explains |
| `lapsed` | The approval that covered it was revoked, so submit it again |

A `pending` or `covered` template also has `earlier_objections`: its own sender's templates of the same
wording, in either category, that are now returned or revoked. It lists the five last submitted, newest
first, each with its `id`, `category`, `status` and `objection`. The same wording means the same fixed text
and blanks, so `{code:6}` equals `{code:1-6}`. Reworded text isn't recognized, even if just one character
or length differs. An objection blocks nothing, so a reviewer should read it before signing.

A return or a revocation refuses just one template, so other approvals may still pass its messages. Only
that decision's own reply says which of the sender's approvals, in either category, those are.

| Field | In the reply to | What it has |
|-|-|-|
| `still_covered_by` | A return or a revocation | The id of the oldest approval that alone passes every message of this template. It's left out if there's none |
| `narrower_approvals` | A revocation | The ids of the approvals whose every message fits this template: the 100 oldest at most, oldest first, or `[]` |
| `search_cut_short` | A return or a revocation | `true` if the search was stopped, and otherwise it's left out |

So if the wording is a scam, look at each approval that's named. One that merely overlaps the template isn't
listed, though the messages that they share still pass, as when it has `{name:30}` in place of
`{text:25}`. One that takes too much work to compare may be passed over (see NOTES.md), but never one of the
same wording. The whole search stops after 5 seconds, or if the server has no room for the work. The
decision is then still saved, but a missing `still_covered_by` is no answer, and the list may be incomplete.

A template's `analysis` has its messages' `min_length` and `max_length` in characters, and how many SMS
parts the longest takes: `plain_sms_parts` if names and free text are ASCII letters, and `max_sms_parts`
if names have letters such as ũ and free text is emoji. Codes, names and free text are *uncontrolled*,
since they can spell words. `uncontrolled_length` is how much they can hold, and `uncontrolled_percent`
is their share of the longest message, rounded up. Other blanks add nothing, and don't end a stretch.

A template is too loose if its uncontrolled characters:
- add up to over 80,
- run for over 40 without two fixed letters between blanks (`longest_uncontrolled_stretch`), or
- number over 3 for each letter of its fixed text.

`analysis.warnings` tells the reviewer what the blanks could make. It lists those that apply, in this
order, and changes no status, signature or check.

| Warning | Some way of filling the blanks makes |
|-|-|
| `link` | A link of which a blank supplies at least one character. A link is a whole run of characters between spaces, line breaks or the message's ends, which has `://` in it, or a dot directly followed by an ASCII letter |
| `phone_number` | Ten or more ASCII digits in a row, of which a blank supplies at least one |

Both read a message as if its invisible characters weren't there. Those are Unicode's default ignorable code
points, such as U+00AD, U+200B, U+FEFF, the variation selectors and the tags. They still count in lengths
and in matching.

So `bit.ly/{digits:4}` and `0{amount:9}` get a warning, and a link or a number that's wholly fixed text
doesn't. A template with no warning still needs reading. A name can say something misleading, such as
"your account is blocked". A spaced-out number, such as `0712 345 678`, isn't noticed. Nor is a
numeric address without `://`, such as `41.90.1.2/pay`, or a disguised link, such as `bit dot ly`.

## Moving to a tighter template

A covered template lapses when its cover is revoked, unless it has been approved itself. So to replace
`Dear {text:25}, your code is {code:6}.` with `Dear {name:25}, your code is {digits:6}.`, with no break
in service:

1. The business submits the tight template, and gives a reviewer its `id`. It's `covered`, so it isn't
   in the queue.
2. The reviewer gets the template and reads its `earlier_objections` before signing. If one still stands,
   they leave it unsigned. Otherwise they approve it by the usual route. A promotion needs a second
   reviewer too, and is `covered` until then. One that has `analysis.problems` gets 409 `too_loose`.
3. They do the same for any other template that's still in use and has the wide one as its `covered_by`.
4. Once each of those shows `approved`, and all that the business sends fits them, a reviewer revokes the
   wide one. If the reply has `still_covered_by`, that approval still passes all of the wide one's
   messages. Its `narrower_approvals` lists the tight ones, which stay approved.

From step 2, the tight template is an approval like any other, with no `covered_by`. It keeps its `id` and
`submitted_at`, and "oldest" goes by submission, so a check doesn't name it before step 4. If the wide one
is revoked too soon, approving the `lapsed` one gets 409 `not_pending`, and it has to be submitted again.

## What's proved and what's tested, in full

The proofs hold for every input, but they share these gaps:
- They start from a template as it was read into fixed text and blanks. That its text is read correctly
  is only tested.
- A rule that says "no route" is proved of the whole server. Most others are proved of the function that
  does the job. That a route gives it the right sender, template or message, and then just saves or
  sends its answer, is only tested.
- They trust the library that stores the rows.

**Proved of a check:**
- A message passes just when it fits a template approved for its sender: the fixed text is exact, and
  each blank passes its type's check and is within its length.
- If it fits an approved promotion, a promotion is named. Within a category, the lowest id is named.
- Amounts, dates, phones and times hold only digits and their punctuation. `{digits}` holds only ASCII
  digits, a code only ASCII letters and digits, and a name only its letters and what joins its words.
  Free text holds no line break or control character, though it may hold invisible ones.

**Proved of a submission:**
- No route saves a template as covered unless every message that it can produce fits one approval of
  the same sender. Only a promotion covers a promotion.
- A template that has such a cover skips review, under the cover with the lowest id, unless that's revoked
  during the submission. A cover is only missed if comparing the two templates runs out of work.
- Any other template is stopped just when one of its messages breaks a limit of looseness, and then no
  route makes it pending. A short scam fits within the limits, so a reviewer still has to judge the blanks.
- A new template has at most 40 blanks, and its text takes at most 7,000 bytes.

**Proved of the quota:** no route replaces a sender's key and leaves any of its quota used.

**Proved of a decision:**
- An approved template has a signature, and an approved promotion has two different reviewers'.
- No route approves a template that's too loose, even if it's covered or already in the queue. But a loose
  one that an earlier release approved passes messages until it's revoked.
- No route rewords or removes a template, or changes its category. No route approves one that was returned
  or revoked, or signs one that has lapsed. Its wording can still be submitted again.
- A decision changes nothing that's saved of another template.
- A signature on a covered template is accepted just when its cover is still approved, it isn't too loose,
  and that reviewer hasn't signed it yet.
- Approving a covered template lets no message pass that was stopped just before. If an earlier build
  saved it as covered, this trusts that build's comparison.
- Once a covered template is approved, revoking its old cover stops none of its messages.

**Proved of what a reviewer is told:**
- No message is shorter than `min_length` or longer than `max_length`, and some message reaches
  `max_length`.
- No message takes more than `max_sms_parts`, and some message takes that many.
- `uncontrolled_length` is exactly the most characters that the blanks can add to a message, not counting
  digits and `,` `.` `/` `+` `:`. `longest_uncontrolled_stretch` is exactly the most that they can add
  without two fixed letters between blanks.
- A template shows `link` just when a blank can supply part of a link, and `phone_number` just when one
  can supply one of ten digits in a row. That's by the definitions above, so no invisible character hides
  either. Which characters are invisible is taken from the library's Unicode tables.
- A template has `earlier_objections` just when it's pending, or covered and not lapsed. They're its own
  sender's returned or revoked templates of that wording: the five with the highest ids, or all if there
  are fewer, highest first.
- `still_covered_by` only names another approval of the same sender that every message of the returned or
  revoked one fits. An approval of the same wording is never missed. Any other is only missed if the search
  is cut short, or comparing the two runs out of work.
- `narrower_approvals` only names other approvals of the same sender whose every message fits the revoked
  one: at most 100, lowest id first. One is only left out to make room for 100 with lower ids or, unless
  it has the same wording, if the search is cut short or comparing the two runs out of work.

**Proved of privacy:**
- The check for submitting a sender's templates admits just its own business. The check for reading them
  also admits reviewers.
- Other senders' templates make no difference to what a business's submission saves and shows, to the
  reply when it asks for one template (a 404 included), or to what an item in its list says. That new ids
  and times owe nothing to other senders is only tested.

**Checked on every write:** only an admin changes a sender, only its own business submits its
templates, only a reviewer decides, in their own name and with a time that's within a minute of the
store's, and a sender has submitted at most 5,000 templates since its key was last replaced.

**Only tested:**
- Reading a template's text, including refusals such as that of `{code:06}`, and the exact forms of
  amounts, dates, names, phones and times.
- That an accepted signature, return or revocation is applied to the saved template.
- Which characters count as fixed letters, the GSM alphabet, and how much an SMS part holds. The proofs
  above take those as given.
- That comparing ordinary templates doesn't run out of work. They're drawn with up to ten blanks, where
  amounts, codes and digits take up to 15 characters, and names and free text up to 40.
- That a sender's ids sort in the order of submission, so that the first is the oldest, and that the
  queue goes by `submitted_at`.
- That a return or a revocation makes the searches that it should, and puts each answer in the right field.
- That a revocation's search isn't cut short among 5,000 ordinary approvals, that it allows for decisions
  made meanwhile, and that if a search runs out of time, the return or revocation is saved and its reply has
  `search_cut_short` and what it had found. Lack of room takes the same path, but no test brings it about.
- That a signature, a return and a revocation have the clock's own time, to the millisecond.
- That templates saved before the limits on blanks and leading zeros still open and pass messages,
  and that one saved before the warnings keeps its status, its measures and its messages.
- That the quota counts just the templates since the key was replaced, or all that an earlier release saved.
- That a covered template which an earlier build saved can be approved, and that one which is approved
  as its cover is revoked either takes over or lapses.
- A reply's `status`, `problems`, `plain_sms_parts` and `uncontrolled_percent`, the order of its
  `warnings`, and that `min_length` isn't too low.
- That the rest of what a business is sent tells it nothing of another's templates: which items are on
  which page, cursors, idempotency keys, and ids and times when the clock is reset. Scenes are played
  with and without the other's templates, and the replies compared. Another test shows that they don't
  count toward its 5,000.
- Signing in, that each route has the right check, and the JSON that goes in and out. Generated
  submissions, decisions and checks are compared with a plain list of templates.
- That nothing acknowledged is lost in a crash.

Nothing checks whether the time that a reply takes gives anything away.
