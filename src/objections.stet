// What reviewers have already said against a sender's wording.
part proofs/objections

import ./state { State, TemplateKey }
import ./template { Category, Objection }
import ./wording { Part }

const max_listed = 5

pub type Outcome = returned | revoked
pub data EarlierObjection { id: Text, category: Category, status: Outcome, objection: Objection }

// Lists the sender's last returned or revoked templates that have just these parts, newest first.
pub fn to_wording(state: State, sender: Str, parts: [Part]) -> List<EarlierObjection> {
  claim is_listing(state, sender, parts, result)

  var found = List<EarlierObjection>()
  alike = state.templates.all_with_key(it => it.objected, (sender, wording.fingerprint(parts)))
  for row in alike.reversed() {
    invariant found.size < max_listed
    invariant every item in found { is_on_record(state, sender, parts, item) }
    invariant is_newest_first(found)
    invariant every item in found {
      every id: Text {
        if _rest.rows_left().has((sender, id)) { id < item.id }
      }
    }

    invariant every id: Text {
      if is_objected(state, (sender, id), parts) {
        _rest.rows_left().has((sender, id)) or any item in found { item.id == id }
      }
    }

    template = row.value()
    if template.wording.parts != parts { continue }

    found.push(EarlierObjection {
      id: row.key().1,
      category: template.category,
      status: if template.status is :returned(_) { :returned } else { :revoked },
      objection: template.objection() else panic("the index only has templates with an objection"),
    })

    if found.size == max_listed { break }
  }

  found
}

// Each item is real, and an objection is only left out to make room for five newer templates'.
pub spec fn is_listing(state: State, sender: Str, parts: [Part], list: [EarlierObjection]) -> Bool {
  list.size <= 5
    and is_newest_first(list)
    and (every item in list { is_on_record(state, sender, parts, item) })
    and every id: Text {
      if is_objected(state, (sender, id), parts) {
        (list.size == 5 and id < list[4].id) or any item in list { item.id == id }
      }
    }
}

spec fn is_newest_first(list: [EarlierObjection]) -> Bool {
  every later in 0..list.size {
    every at in 0..later { list[later].id < list[at].id }
  }
}

spec fn is_objected(state: State, key: TemplateKey, parts: [Part]) -> Bool {
  state.templates.row(key) is some(template)
    and template.status is :returned(_) | :revoked(_)
    and template.wording.parts == parts
}

spec fn is_on_record(state: State, sender: Str, parts: [Part], item: EarlierObjection) -> Bool {
  state.templates.row((sender, item.id)) is some(template)
    and template.wording.parts == parts
    and template.category == item.category
    and template.status == match item.status {
      :returned => :returned(item.objection)
      :revoked => :revoked(item.objection)
    }
}
