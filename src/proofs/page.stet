// The rules about whole histories.
part of page

// A layer depends on its owner's actions alone. So nothing that a pupil does, at any point in a
// history, removes or changes a teacher's marks, and the same goes the other way.
pub proof fn only_its_owner_changes_a_layer(one: [Action], other: [Action], layer: Layer) {
  require actions_on(one, layer) == actions_on(other, layer)
  claim replay(one).strokes(layer) == replay(other).strokes(layer)

  others_are_skipped(one, layer)
  others_are_skipped(other, layer)  // Both histories come down to the same list of actions.
}

spec fn actions_on(actions: [Action], layer: Layer) -> [Action] {
  actions.filter(action => action.layer() == layer)
}

proof fn others_are_skipped(actions: [Action], layer: Layer) {
  claim not_undone(actions, layer) == not_undone(actions_on(actions, layer), layer)

  if actions.size > 0 { others_are_skipped(actions[..actions.size - 1], layer) }
}

// Taking a change and its undo out of a history, wherever they are, leaves the page as it was.
pub proof fn an_undone_change_leaves_no_trace(actions: [Action], without: [Action], at: Size) {
  require at + 2 <= actions.size
  require actions[at] is :change(layer, _) and actions[at + 1] == :undo(layer)
  require without == actions[..at] + actions[at + 2..]
  claim replay(actions) == replay(without)

  same_after(actions[..at + 2], actions[..at], actions[at + 2..], :pupil)
  same_after(actions[..at + 2], actions[..at], actions[at + 2..], :teacher)
}

proof fn same_after(one: [Action], other: [Action], rest: [Action], layer: Layer) {
  require not_undone(one, layer) == not_undone(other, layer)
  claim not_undone(one + rest, layer) == not_undone(other + rest, layer)

  if rest.size > 0 { same_after(one, other, rest[..rest.size - 1], layer) }
}
