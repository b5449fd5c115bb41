# Text message template review

An HTTP service that reviews businesses' SMS templates for a messaging gateway. A template that an
approved one already covers skips review, and one that's loose enough to hide any message is stopped.
Reviewers approve or return the rest, and the gateway asks which approval covers each message.

## Running it

Build it with `stet build`. Then name its staff, each with a secret token of 16 characters or more:

    export ADMIN_TOKENS=root:[REDACTED]
    export REVIEWER_TOKENS=amina:[REDACTED],otieno:change-me-otieno-token
    export GATEWAY_TOKENS=smsc:[REDACTED]
    tmp/main

It listens on `HOST` (127.0.0.1) and `PORT` (8080), and keeps its data in the folder `DATA` (data).
Below, `$KEY` is the first reply's `key`, and `$ID` is the second's `id`.

    curl 127.0.0.1:8080/senders -H 'Authorization: Bearer [REDACTED]' \
      --json '{"sender": "DUKA"}'

    curl 127.0.0.1:8080/senders/DUKA/templates -H "Authorization: Bearer $KEY" \
      --json '{"category": "transactional", "text": "Dear {text:20}, we got KES {amount:9} on {date}."}'

    curl -X POST 127.0.0.1:8080/senders/DUKA/templates/$ID/approve \
      -H 'Authorization: Bearer [REDACTED]'

    curl 127.0.0.1:8080/check -H 'Authorization: Bearer [REDACTED]' \
      --json '{"sender": "DUKA", "message": "Dear Wanjiku, we got KES 1,500.00 on 08/01/2027."}'

The last replies `{"passes":true,"approval":{"id":"…","category":"transactional"}}`. A message that no
approval covers gets `{"passes":false}`, also with status 200.

## Routes

| Route | Who | Body | What it does |
|-|-|-|-|
| `POST /senders` | admin | `sender` | Registers a sender ID, and shows its business's key once |
| `POST /senders/:sender/key` | admin | | Replaces that key |
| `POST /senders/:sender/templates` | its business | `text`, `category` | Submits a template |
| `GET /senders/:sender/templates` | its business, reviewer | | Lists its templates, newest first |
| `GET /senders/:sender/templates/:id` | its business, reviewer | | Shows one |
| `GET /queue` | reviewer | | Lists what's pending, oldest first |
| `POST …/templates/:id/approve` | reviewer | | Signs a pending template |
| `POST …/templates/:id/return` | reviewer | `reason` | Returns a pending template |
| `POST …/templates/:id/revoke` | reviewer | `reason` | Takes an approval back |
| `POST /check` | gateway | `sender`, `message` | Says which approval covers a message |
| `GET /healthz` | anyone | | Says that the server is up |

A list takes `?limit=` (1 to 100) and `?from=`, which is the last page's `next`. An error has an `error`
code and a `message`. To retry a submission safely, send an `Idempotency-Key` header.

## Templates

| Blank | What fills it |
|-|-|
| `{amount:9}` | A number such as `0.50`, `1500` or `1,500.75`, with no sign or leading zeros, and up to two decimals |
| `{date}` | A real date as `DD/MM/YYYY`, from 1900 to 2099 |
| `{code:6}` | ASCII letters and digits |
| `{text:20}` | Anything but line breaks, control characters and direction marks |

`:6` means 1 to 6 characters, `:4-6` means 4 to 6, and the most is 160. All else is fixed text, where
`{{` and `}}` stand for braces. The `category` is `transactional`, which needs one reviewer's
signature, or `promotion`, which needs two.

| `status` | Meaning |
|-|-|
| `covered` | It skipped review, since each of its messages fits the approval in `covered_by` |
| `too_loose` | It can't be approved, for the reasons in `analysis.problems` |
| `pending` | It's waiting for a signature. Those so far are in `signatures` |
| `approved` | Its messages pass |
| `returned`, `revoked` | A reviewer refused it or took its approval back, as `objection` explains |
| `lapsed` | The approval that covered it was revoked, so submit it again |

A template's `analysis` has its messages' `min_length` and `max_length` in characters, and how many SMS
parts the longest takes: `plain_sms_parts` if free text is ordinary letters, and `max_sms_parts` if
it's emoji. Codes and free text are *uncontrolled*, since they can spell words. `uncontrolled_length`
is how much they can hold, and `uncontrolled_percent` is their share of the longest message, rounded up.

A template is too loose if its uncontrolled characters:
- add up to over 80,
- run for over 40 without two fixed letters between blanks (`longest_uncontrolled_stretch`), or
- number over 3 for each letter of its fixed text.

## What's proved, and what's tested

**Proved,** for every input, trusting the library that stores the rows:
- The search behind `/check` finds an approval just when the message fits a template approved for that
  sender: the fixed text is exact, and each blank passes its type's check and is within its length.
  If the message fits an approved promotion, a promotion is named. Within a category, the oldest is.
- No route saves a template as covered unless every message that it can produce fits one approved for
  the same sender, and for a promotion, one approved as a promotion. When a comparison says "not
  covered", some message really doesn't fit.
- The search for a cover finds the oldest one. It only passes over one if comparing the two templates
  runs out of work.
- An approved template has a signature, and an approved promotion has two reviewers' signatures.
- `uncontrolled_length` is exactly the most characters that a message can add to the fixed text, not
  counting digits and `,` `.` `/`. `longest_uncontrolled_stretch` is exactly the same for the runs of
  blanks and fixed text in which any two fixed letters have a code or free text between them.
- A template is called too loose just when one of its messages breaks a limit, and then no route makes
  it pending or approved. So no message of an approved template has 41 characters in a row that its
  fixed text doesn't use, unless a digit or `,` `.` `/` is among them.
- No message is shorter than `min_length` or longer than `max_length`, and some message is that long.
- No message takes more than `max_sms_parts`, and some message takes that many.
- No route rewords, relabels or removes a template, or approves one that was returned or revoked.
- Only a sender's own business can submit under it, and only it and reviewers can read its templates.
  No other sender's templates make any difference to the reply when it submits a template or asks for
  one (a 404 included), or to any item in its list. That trusts signing in, and each handler to pass
  on the sender that was admitted. It says nothing of how long a reply takes.
- Amounts and dates hold only digits and their punctuation, codes only ASCII letters and digits, and
  free text no line break or control character.

**Checked on every write:** only an admin changes a sender, only its own business submits its
templates, and only a reviewer decides, in their own name.

**Only tested:** reading a template's text, the exact forms of amounts and dates, which characters count as letters,
the GSM alphabet and the sizes of SMS parts, that templates of ordinary size (up to ten blanks) are compared within the limit on work,
signing in, who may see what, the JSON that goes in and out, and that nothing acknowledged is lost in
a crash.
