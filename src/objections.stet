// What reviewers have already said against a sender's wording.
import ./state { State, TemplateKey }
import ./template { Category, Objection }
import ./wording { Part }

const max_listed = 5

pub type Outcome = returned | revoked
pub data EarlierObjection { id: Text, category: Category, status: Outcome, objection: Objection }

// Lists the sender's last returned or revoked templates that have just these parts, newest first.
pub fn to_wording(state: State, sender: Str, parts: [Part]) -> List<EarlierObjection> {
  var found = List<EarlierObjection>()
  alike = state.templates.all_with_key(it => it.objected, (sender, wording.fingerprint(parts)))
  for row in alike.reversed() {
    template = row.value()
    if template.wording.parts != parts { continue }

    found.push(EarlierObjection {
      id: row.key().1,
      category: template.category,
      status: if template.status is :returned(_) { :returned } else { :revoked },
      objection: template.objection() else panic("the index only has templates with an objection"),
    })

    if found.size == max_listed { break }
  }

  found
}
