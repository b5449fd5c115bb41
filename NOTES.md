# Notes

## Open questions
- **Should a return win over an approval that arrives during its search?** We say no. Like a revocation, a return is saved as its search ends, so that a repeat gets the same reply. That's within moments, or 5 seconds among contrived approvals. If another reviewer approves the template meanwhile, the return gets 409 `not_pending`, and its reviewer can revoke instead.

## What must always hold
1. A message passes only if it fits a template approved for its own sender: the fixed text matches exactly, and every blank obeys its type and length.
2. A template skips review only when every message it can produce fits one approved for the same sender.
3. Nothing is approved without a reviewer's signature, and no promotion without those of two different reviewers.
4. A template that's loose enough to hide any message is never approved.
5. No filled message is longer, or takes more SMS parts, than the reviewer was told.
6. What a reviewer signed never changes, and a decision that was acknowledged is never lost.
7. No business sees another's templates, learns anything of them from a reply, or submits one in its name.
8. A message that fits an approved promotion is reported as a promotion.
9. A pending or covered template shows an earlier objection just when its own sender has that wording returned or revoked.
10. `still_covered_by` only names an approved template of the same sender that every message of the returned or revoked one fits, and is never missing while the same wording is still approved.
11. Every message that passed under an earlier release still passes on the same data. So a saved template with over 40 blanks, or with a length that begins with a zero, still opens, can be decided on and passes messages.
12. A decision's time is the clock's own, to the millisecond.
13. If a template has no `link` warning, no blank supplies any part of a link in a message that fits it. Likewise for `phone_number` and ten digits in a row. A message is read without its invisible characters, so one in fixed text never hides a warning.
14. Rules 1, 2, 4 and 5 hold for digits, names, phones and times as for the older blanks, and are checked as strongly.
15. A saved template keeps its status and its measures when blanks or warnings are added. A warning changes no status, signature or check.
16. Once a covered template is approved, revoking the approval that covered it stops none of its messages.
17. Approving a covered template lets no message pass that was stopped just before, and changes no other template. So a lapsed template is never signed.
18. `narrower_approvals` only names approved templates of the same sender whose every message fits the revoked one.
19. No search keeps a return or a revocation from being saved.
20. Only an admin can give a sender more room. Replacing a key gives it the whole quota, and removes and changes no template.

## Other rules
The owner has settled these, as built:
- One approval must cover a template alone. Only a promotion lets a promotion skip review.
- The looseness limits in README.md stay, and nobody overrules them. Letters of any script count as fixed text.
- The business declares the category. A reviewer who disagrees returns the template.
- Any one reviewer revokes, one approval at a time.
- A signature outlasts its reviewer, so it still counts once they're removed.
- The quota is 5,000 templates since the sender's key was last replaced, with none in bytes. For a sender that an earlier release saved, all count until its next replacement.
- A reply's timing may show shared load.
- Free text and amounts may hold links and phone numbers, and long amounts aren't loose. The warnings tell the reviewer.
- A return's or a revocation's search may stop after 5 seconds, or for lack of room. The decision is still saved, and its reply has `"search_cut_short": true`, which no other reply has.
- One comparison that runs out of work doesn't set `search_cut_short`. So a contrived approval that's too hard to compare can be passed over with no sign, unless it has the same wording.
- Only U+0020, LF and CR end a link. A no-break space doesn't.
- A reviewer may approve a covered template, which is then an approval like any other. "Oldest" still goes by submission.
- A covered promotion needs two reviewers. The first signature leaves it `covered` and out of the queue, so the second reviewer has to be told. If its cover is revoked in between, it lapses.
- A covered template that's too loose gets 409 `too_loose`, and stays `covered`. A loose approval from an earlier release can cover one.
- A transactional template under a promotion's cover takes one signature. Once the promotion is revoked, its messages are reported as transactional. A reviewer who disagrees can't return it, and should leave it unsigned.
- A covered template shows `earlier_objections`, and a lapsed one doesn't. An objection blocks nothing.

These are our own choices:
- Coverage is decided once, at submission. A pending template stays in the queue even if one that covers it is approved later. A covered one lapses with the approval in its `covered_by`, even if another covers it too.
- Coverage is tried before looseness, since a covered template adds no message to those that already pass.
- Looseness is tested again at each signature. So a pending template that an earlier release let through gets 409 `too_loose`, and can only be returned. One that's already approved shows its `problems`, but passes messages until it's revoked.
- If comparing two contrived templates takes too much work, the new one is treated as not covered.
- If several approvals fit a message, the gateway is told of the oldest promotion, or else the oldest template.
- A sender's own list is always in the order of submission. The queue goes by `submitted_at`, which is what the machine's clock said, even if that was wrong.
- One reviewer can return a promotion that another has signed. A return or a revocation is final, but the same wording may be submitted again.
- A request that repeats an `Idempotency-Key` gets the first reply, with `earlier_objections`, `still_covered_by`, `narrower_approvals` and `search_cut_short` as they were then.
- A search that's cut short says so even if it names an approval of the same wording, since an older and wider one may have been missed.
- A revocation looks for `still_covered_by` first, and for `narrower_approvals` in the time that's left. If that's cut short, it lists those that it had found, and any of the same wording.
- A business sees the names of the reviewers who decided on its templates.
- A fixed letter is any visible Unicode letter, in any script, but for modifier letters (such as ʼ and ー) and Arabic vowel signs on their own.
- A character is a Unicode code point. Nothing is trimmed, normalized or matched without regard to case.
- A template's longest message is at most 1,600 characters, a reason is at most 2,000, and a request's body is at most 64 KiB.
- Fixed text may have line breaks, but no other control character, direction mark or U+FFFD.
- A sender ID is 1 to 15 ASCII letters, digits, spaces, dots, underscores or hyphens, and begins and ends with a letter or digit. Two can't differ only in case.
- The messages that the gateway asks about are never saved or logged.
