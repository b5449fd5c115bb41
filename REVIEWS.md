# Reviews

Each review says what was true at its commit. Gaps 1, 4 and 5 of the first have since been dealt with, and so
have gap 1 of the second and the quota in its gap 2. A flood can still bury other senders in the queue.

## 2027-01-08, at e28e5de: no bug found

Tried on the built server:
- 20,000 checks of random templates and 3,696 dates, against a separate model. It also agreed with 1,023
  `covered` answers (by sampling their messages), and with the GSM alphabet.
- Odd characters, lengths, braces, JSON, sender IDs and cursors, and each role and a stranger on every route.
- Repeats under an `Idempotency-Key`, 200 races of a covered promotion's signatures with its cover's
  revocation, a kill while busy, a second server on the same data, and the three older stores.
- A damaged store, one reached through a link, and full memory, where revoking and replacing a key still work.
- 4,990 approvals of about 1,000 characters (a check took 0.1 s), a queue page of over 4 MB, and some 26,000
  submissions meant to be hard to compare (0.2 s at worst).

### For the owner to decide
I saw each of these. None counts as a bug, since it's deliberate, documented or the server library's way,
but each could hurt a user. The worst come first.

1. **A returned wording can be approved with no sign of the objection.** Return
   `Dear {name:25}, send your PIN to {phone}.` as a scam, and approve the same with `{code:8}` for `PIN`. The
   first, submitted again, is `covered` and shows no `earlier_objections`. One call approves it, and it
   still passes once the wider one is revoked. (An open question in NOTES.md.)
2. **A promotion can end up with one signature.** Approve `Sale today! Get {digits:2}% off` as a promotion,
   submit it again as transactional, and approve that. Once the promotion is revoked, the same messages pass
   as `transactional`. The revocation's `still_covered_by` is the only sign. (Also an open question.)
3. **A template with no readable word can pass the looseness limits.** `{text:40}ㆍㆍ{text:40}` and 25 more `ㆍ`
   is `pending` with no `problems`, since U+318D is a letter that looks like a dot. It gets both warnings. Once
   it's approved, "Your M-PESA account has been blockedㆍㆍSend your PIN to 0712345678 to open itㆍㆍㆍ…" passes.
4. **Some links and phone numbers get no warning.** `Pay us at http://41.90.{digits:3}.{digits:3}/{code:6}` has
   none, as no dot has a letter after it. Nor has `Please call 07{digits:8}` with U+200B after the `07`, or
   `Pay at bit.ly/{code:6}` with one after the dot, though a reviewer can't see the difference. Both fixed
   and free text accept invisible characters, such as U+200B, U+FEFF and the tag characters.
5. **A returned promotion can still be sent.** With `Dear customer, {text:30}` approved as transactional,
   the promotion `Dear customer, bet now, win big!` is `pending`. After it's returned, it still passes, as
   `transactional`. Neither reply tells the reviewer that it already passes.
6. **A loose approval from an earlier release still works.** In src/data_before_covered_approvals/,
   `{text:30}ʼʼ{text:30} from your own Soko shop` is `approved` and has two `problems`. No route lists such
   approvals, so a reviewer has to read every sender's list to find them.
7. **A revocation's reply can wrongly suggest that it stopped messages.** Submit
   `Ref {digits:159}{digits:89-160}` and `Ref {digits:160}{digits:89-160}`, approve both, and revoke the first.
   The reply has neither `still_covered_by` nor `search_cut_short`, though the second covers it. Two blanks
   are enough to run out of work, and the second doesn't even cover a copy of itself. (Settled as built.)
8. **Damage to the last write after a crash can undo a revocation.** I killed the server, and cut or altered
   its last write, which was a revocation. It started, logged that it had dropped those bytes, and passed
   the message again. After a clean stop, the same damage keeps it from starting.
9. **One business can stop everyone's submissions on a small machine.** With `STET_MEMORY` at 100 MB, 4,332
   templates of 1,600 characters filled it, and another sender then got 507. Nothing removes a template.
10. **Overlapping approvals are slow.** With 4,900 approved copies of one ordinary template, submitting a
    slightly wider one took 15 s, and another sender's check didn't wait. With 400 contrived approvals of
    40 amounts each, one check took 8 s.
11. **`amina` and `Amina` in `REVIEWER_TOKENS` are two reviewers,** and together they approve a promotion.
12. **Not every repeat gets the first reply, as NOTES.md says.** Repeating a registration or a key's
    replacement under one `Idempotency-Key` gets 409 `already_done`, so a lost key has to be replaced. By
    the library's manual, a repeat after a day runs again, which I didn't try.

## 2027-01-08, at cc072c3: no bug found

This looked where the review above didn't. Tried on the built server:
- One store taken through four earlier releases and this one, each built from its commit, with random
  submissions and decisions and a kill between each two. No status or check changed, and the queue and
  `earlier_objections` were right. A build from before the new blanks refused that store, and left it intact.
- Clock steps of about a minute, an hour and 50 years, back and forward, with restarts. A repeated
  `Idempotency-Key` got its first reply after 23 hours, and saved a second template after 25.
- Four kills while the journal was being rewritten, and 14 others under load. Nothing acknowledged was lost.
- Writes that fail at a limit on file size. They got 507, and checks went on. Revocations got 507 too once
  the file had no room at all. That isn't a full disk, which I couldn't make, so its reserve is still untried.
- Revoking beside 300 checks or 300 slow submissions at once, 100 slow revocations at once, twins under one
  key, a hang-up and a stop during the search, and among 4,990 approvals of 1,600 emoji. All were saved.
- 16,000 checks straight after an approval or a revocation, and a replaced key, even in mid-request. None was stale.
- Some 10,800 copies and tightenings of ordinary templates with up to 40 blanks. All were `covered`, within 0.1 s.
- Every code point in free text, NULs and 60 KB in a check's sender, encoded paths, and odd lists of tokens.
  No message, key or token was in the log or the data, even after malformed checks.

### More for the owner to decide
I saw each of these too, and they're deliberate, documented or the server library's way. The worst come first.

1. **A revoked scam can go on passing, with no sign.** Approve `Dear {text:25}, send your PIN to {phone}.`,
   and then its covered `{name:25}` form. Revoking the first gives no `still_covered_by`, as the second passes
   only some of its messages, yet "Dear Amina, send your PIN to 0712345678." still passes. Moving to a tighter
   template makes such pairs usual, and once the second is approved, nothing links it to the first.
2. **A stolen key or a retry loop can use up a sender for good.** 5,000 submissions of `Hello` took 2 s. After
   the key was replaced, the business still got 409, and no route frees the quota. Another sender's template
   was then on page 51 of the queue, at 100 a page, and the 5,000 can only be returned one at a time.
3. **Approving a promotion can relabel a sender's login codes.** With `Your code is {digits:6}` approved as
   transactional, approve `Your code is {code:8}` as a promotion. "Your code is 123456" is now reported as a
   `promotion`, which a gateway may hold back. That's rule 8, but the reviewer isn't told of the overlap.
4. **Moving from `{text}` to `{name}` stops some real names.** After README.md's steps, `J. Kamau`, `JOHN  DOE`
   with two spaces, `Ngʼangʼa` with U+02BC or U+2018, and `Wanjikũ` with a combining tilde get no code.
5. **A mistyped sender looks like one with no templates.** A reviewer's `GET /senders/duka/templates`, where
   the sender is `DUKA`, gets 200 and an empty list, as does any unknown sender.
6. **One sender's traffic can get another's checks refused.** With 300 checks at once for a sender with 4,500
   ordinary approvals, 18 of 64 checks for a sender with one got 503. With 64 at once, none did.
7. **A token that's listed under two roles gets just one, with no warning.** If the gateway's token is also a
   reviewer's, the server starts, and that token signs templates and gets 403 for checks.
