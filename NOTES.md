# Notes

## Open questions
- **Does "fits one approved" mean a single template?** We take it so. A template whose messages are only covered by several approvals together goes to a reviewer.
- **How loose is too loose, and may a reviewer overrule it?** SPEC.md gives no numbers, so those in README.md are ours. A template over them is stopped, and no reviewer can approve it.
- **May a promotion skip review under an approval with one signature?** We say no, since that would get around the second signature.
- **Who says that a template is a promotion?** The business does. A reviewer who disagrees returns it.

## What must always hold
1. A message passes only if it fits a template approved for its own sender: the fixed text matches exactly, and every blank obeys its type and length.
2. A template skips review only when every message it can produce fits one approved for the same sender.
3. Nothing is approved without a reviewer's signature, and no promotion without those of two different reviewers.
4. A template that's loose enough to hide any message is never approved.
5. No filled message is longer than the reviewer was told.
6. What a reviewer signed never changes, and a decision that was acknowledged is never lost.
7. No business sees another's templates, or submits one in its name.
