# Notes

## Open questions
- **Does "fits one approved" mean a single template?** We take it so. A template whose messages are only covered by several approvals together goes to a reviewer.
- **How loose is too loose, and may a reviewer overrule it?** SPEC.md gives no numbers, so those in README.md are ours. A template over them is stopped, and no reviewer can approve it. They may be too generous: `{text:40} to {text:40} Thank you for shopping with Duka` has no `problems`, and once approved passes "Your account is blocked. Send your PIN to 0712345678 or see bit.ly/x9 today. Thank you for shopping with Duka". Lower limits would stop more real templates too.
- **Should only Latin letters count as fixed text?** We count any script. Some real letters look like a dot or a dash, such as ᐧ, so two `{text:40}` padded with those are left to a reviewer.
- **May a promotion skip review under an approval with one signature?** We say no, since that would get around the second signature.
- **Who says that a template is a promotion?** The business does. A reviewer who disagrees returns it. So a returned promotion can be submitted again as transactional, and pass with one signature, from a reviewer who isn't told of the return. The alternative is to show a wording's earlier returns, or to let a reviewer relabel it.
- **May free text hold a link or a phone number?** It may, if it's short enough, since names such as "Jumia.co.ke" look the same. A reviewer should weigh that.
- **Should a very long amount count as loose?** We say no, since digits spell no words. So `{amount:12}` can hold a number such as 254712345678, `0{amount:9}` can hold 0712345678, and `{amount:160}` is left to a reviewer. So are hundreds of amounts in a row, though each such approval can add half a second to its sender's checks.
- **Can an approval be taken back?** SPEC.md doesn't say. Any one reviewer can revoke it, or a mistake would pass messages forever. Only that one is revoked, so its messages still pass if they fit another, such as a duplicate.
- **Does a signature outlast its reviewer?** We say yes. If a reviewer signs a promotion and is then removed, one more signature approves it. The alternative is to need two from current reviewers.
- **How much may one business store?** We limit only the number of templates. 5,000 can take 270 MB of memory, or 750 MB if lengths are padded with zeros, as in `{code:0006}`, and once memory is full every business's submissions get 507. A business at 5,000 can never submit again, even if a stolen key got it there. The alternative is a quota in bytes, and a way to remove what was never approved.
- **May the time that a reply takes show how busy others are?** We accept that, since businesses share one server.

## What must always hold
1. A message passes only if it fits a template approved for its own sender: the fixed text matches exactly, and every blank obeys its type and length.
2. A template skips review only when every message it can produce fits one approved for the same sender.
3. Nothing is approved without a reviewer's signature, and no promotion without those of two different reviewers.
4. A template that's loose enough to hide any message is never approved.
5. No filled message is longer, or takes more SMS parts, than the reviewer was told.
6. What a reviewer signed never changes, and a decision that was acknowledged is never lost.
7. No business sees another's templates, learns anything of them from a reply, or submits one in its name.
8. A message that fits an approved promotion is reported as a promotion.

## Other rules
- Coverage is decided once, at submission. A pending template stays in the queue even if one that covers it is approved later.
- Coverage is tried before looseness, since a covered template adds no message to those that already pass.
- Looseness is tested again at each signature. So a pending template that an earlier release let through gets 409 `too_loose`, and can only be returned. One that's already approved shows its `problems`, but passes messages until it's revoked.
- If comparing two contrived templates takes too much work, the new one is treated as not covered.
- If several approvals fit a message, the gateway is told of the oldest promotion, or else the oldest template.
- A sender's own list is always in the order of submission. The queue goes by `submitted_at`, which is what the machine's clock said, even if that was wrong.
- One reviewer can return a promotion that another has signed. A return or a revocation is final, but the same wording may be submitted again.
- A business sees the names of the reviewers who decided on its templates.
- A fixed letter is any visible Unicode letter, in any script, but for modifier letters (such as ʼ and ー) and Arabic vowel signs on their own.
- A character is a Unicode code point. Nothing is trimmed, normalized or matched without regard to case.
- A template's longest message is at most 1,600 characters, a reason is at most 2,000, and a request's body is at most 64 KiB.
- Fixed text may have line breaks, but no other control character, direction mark or U+FFFD.
- A sender keeps at most 5,000 templates, whatever their status, and further ones get 409.
- A sender ID is 1 to 15 ASCII letters, digits, spaces, dots, underscores or hyphens, and begins and ends with a letter or digit. Two can't differ only in case.
- The messages that the gateway asks about are never saved or logged.
