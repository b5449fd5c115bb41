// The kinds of caller. None includes another, so an admin can't review, and a reviewer can't
// submit.

// `number` is what the server library knows a role by.
pub table Role | number: Int {
  business     | 1
  gateway      | 2
  reviewer     | 3
  admin        | 4
}

// All callers share one set of ids, so each begins with its role, as in "reviewer:amina". A
// business is named by its sender ID.
pub fn Role.caller_id(self, name: Str) -> Text { "{@name}:{name}" }
