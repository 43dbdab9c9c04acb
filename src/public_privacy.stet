// Proves that no public reply depends on a return, or on a release's hidden figures. Nothing calls
// this code.
part of public

// Every public route that reads the stored data. Add a case for each new one.
pub type Get =
  | catalog(cursor: Text)
  | json(id: Text)
  | sheet(id: Text, number: TableNumber)
  | changes(id: Text, number: TableNumber)

type Outcome = catalog(Catalog) | json(Text) | sheet(List<List<Text>>) | refused(error.Error)

fn outcome_of(state: State, get: Get) -> Outcome {
  reply_to(state, get) catch refusal { :refused(refusal) }
}

fn reply_to(state: State, get: Get) -> Outcome {
  match get {
    :catalog(cursor) => :catalog(catalog(state, cursor))
    :json(id) => :json(published_json(state, id))
    :sheet(id, number) => :sheet(published_sheet(state, id, number))
    :changes(id, number) => :sheet(published_changes(state, id, number))
  }
}

// Replacing every table but the publications and the decisions changes no reply and no refusal.
pub fn only_publications_show(state: State, take other: State, get: Get) -> ProofOnly<Bool>
    fails nothing {
  claim result

  replaced = State {
    ..other,
    publications: copy state.publications,
    decisions: copy state.decisions,
  }

  (before, after) = (outcome_of(state, get), outcome_of(replaced, get))
  proof_only(identical(before, after))
}
