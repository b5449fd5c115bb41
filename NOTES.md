# Notes

## What must always hold
1. A message passes only if it fits a template approved for its own sender: the fixed text matches exactly, and every blank obeys its type and length.
2. A template skips review only when every message it can produce fits one approved for the same sender.
3. Nothing is approved without a reviewer's signature, and no promotion without those of two different reviewers.
4. A template that's loose enough to hide any message is never approved.
5. No filled message is longer, or takes more SMS parts, than the reviewer was told.
6. What a reviewer signed never changes, and a decision that was acknowledged is never lost.
7. No business sees another's templates, learns anything of them from a reply, or submits one in its name.
8. A message that fits an approved promotion is reported as a promotion.
9. A pending or covered template shows an earlier objection just when its own sender has that wording returned or revoked.
10. A return or a revocation only names approved templates of the same sender. Every message of the refused template fits the one in `still_covered_by`, which is never missing while the same wording is still approved. Every message of one in `narrower_approvals` fits the revoked template.
11. No search keeps a return or a revocation from being saved.
12. A decision's time is the clock's own, to the millisecond.
13. If a template has no `link` warning, no blank supplies any part of a link in a message that fits it. Likewise for `phone_number` and ten digits in a row. An invisible character never hides a warning, and a warning changes no status, signature or check.
14. Approving a covered template lets no message pass that was stopped just before, and changes no other template, so a lapsed template is never signed. Once it's approved, revoking its old cover stops none of its messages.
15. Only an admin can give a sender more room. Replacing a key gives it the whole quota, and removes and changes no template.
16. Every message that passed under an earlier release still passes on the same data, and a saved template keeps its status and its measures when blanks or warnings are added. So one with over 40 blanks, or with a length that begins with a zero, still opens and can be decided on.

## Other rules
The owner has settled these:
- The business declares the category. A reviewer who disagrees returns the template.
- Any one reviewer revokes, one approval at a time.
- A signature outlasts its reviewer, so it still counts once they're removed.
- A return is saved when its search ends, so it doesn't win over an approval that arrives during the search. It then gets 409 `not_pending`, and its reviewer can revoke instead.
- One comparison that runs out of work doesn't set `search_cut_short`, so that approval is passed over with no sign.
- A covered promotion's first signature leaves it out of the queue, so the second reviewer has to be told. If its cover is revoked in between, it lapses.
- A transactional template under a promotion's cover takes one signature. Once the promotion is revoked, its messages are reported as transactional. A reviewer who disagrees can't return it, and should leave it unsigned.
- There's no quota in bytes. For a sender that an earlier release saved, all of its templates count until its key is next replaced.
- A reply's timing may show shared load.
- Only U+0020, LF and CR end a link. A no-break space doesn't.

These are our own choices:
- Coverage is decided once, at submission. A pending template stays in the queue even if one that covers it is approved later. A covered one lapses with the approval in its `covered_by`, even if another covers it too.
- Coverage is tried before looseness, since a covered template adds no message to those that already pass. So a loose approval from an earlier release can cover a loose template, which stays `covered` though it can't be signed.
- Looseness is tested again at each signature. So a pending template that an earlier release let through gets 409 `too_loose`, and can only be returned. One that's already approved shows its `problems`.
- A sender's own list is always in the order of submission. The queue goes by `submitted_at`, which is what the machine's clock said, even if that was wrong.
- One reviewer can return a promotion that another has signed.
- A submission or a decision that's repeated under its `Idempotency-Key` gets the first reply, with `earlier_objections`, `still_covered_by`, `narrower_approvals` and `search_cut_short` as they were then. A repeated registration or key's replacement gets 409 `already_done`, with no `key`. A repeat runs again if the first was refused, or after about a day.
- A search that's cut short says so even if it names an approval of the same wording, since an older and wider one may have been missed.
- A revocation looks for `still_covered_by` first, and for `narrower_approvals` in the time that's left. If that's cut short, it lists those that it had found, and any of the same wording.
- A business sees the names of the reviewers who decided on its templates.
- A fixed letter is any visible Unicode letter, but for modifier letters (such as ʼ and ー) and Arabic vowel signs on their own. The owner has settled that any script counts.
- A character is a Unicode code point. Nothing is trimmed, normalized or matched without regard to case.
- A template's longest message is at most 1,600 characters, a reason is at most 2,000, and a request's body is at most 64 KiB.
- Fixed text may have line breaks, but no other control character, direction mark or U+FFFD.
- A sender ID is 1 to 15 ASCII letters, digits, spaces, dots, underscores or hyphens, and begins and ends with a letter or digit. Two can't differ only in case.
- The messages that the gateway asks about are never saved or logged.
