// The rules about whole histories.
part of page

// A layer depends on its owner's actions alone. So nothing that a pupil does, at any point in a
// history, removes or changes a teacher's marks, and the same goes the other way.
pub proof fn only_its_owner_changes_a_layer(one: [Action], other: [Action], layer: Layer) {
  require actions_on(one, layer) == actions_on(other, layer)
  claim replay(one).strokes(layer) == replay(other).strokes(layer)

  others_are_skipped(one, layer)
  others_are_skipped(other, layer)  // Both histories come down to the same list of actions.
}

spec fn actions_on(actions: [Action], layer: Layer) -> [Action] {
  actions.filter(action => action.layer() == layer)
}

proof fn others_are_skipped(actions: [Action], layer: Layer) {
  claim not_undone(actions, layer) == not_undone(actions_on(actions, layer), layer)

  if actions.size > 0 { others_are_skipped(actions[..actions.size - 1], layer) }
}

// Taking a change and its undo out of a history leaves the page as it was. Between the two, the
// other person may do anything, and the owner may make other changes and undo them.
pub proof fn an_undone_change_leaves_no_trace(
  actions: [Action],
  without: [Action],
  at: Size,
  undo_at: Size,
) {
  require at < undo_at < actions.size

  spec layer = actions[at].layer()
  spec between = actions[at + 1..undo_at]

  require actions[at] is :change(_, _) and actions[undo_at] == :undo(layer)
  require surplus(between, layer) == 0
  require every end in 0..=between.size { surplus(between[..end], layer) >= 0 }
  require without == actions[..at] + between + actions[undo_at + 1..]

  claim replay(actions) == replay(without)

  (before, rest) = (actions[..at], actions[undo_at + 1..])
  other: Layer = if layer == :pupil { :teacher } else { :pupil }
  earlier_changes_stand(actions[..at + 1], between, layer)
  earlier_changes_stand(before, between, layer)
  same_after(actions[..at + 1], before, between, other)
  same_after(actions[..undo_at + 1], before + between, rest, layer)
  same_after(actions[..undo_at + 1], before + between, rest, other)
}

// How many more changes than undos the layer's owner made.
spec fn surplus(actions: [Action], layer: Layer) -> Int {
  actions.count(action => action is :change(whose, _) and whose == layer)
    - actions.count(action => action == :undo(layer))
}

proof fn earlier_changes_stand(before: [Action], after: [Action], layer: Layer) {
  require every end in 0..=after.size { surplus(after[..end], layer) >= 0 }
  claim not_undone(after, layer).size == surplus(after, layer)
  claim not_undone(before + after, layer) == not_undone(before, layer) + not_undone(after, layer)

  if after.size > 0 {
    earlier_changes_stand(before, after[..after.size - 1], layer)
  }
}

proof fn same_after(one: [Action], other: [Action], rest: [Action], layer: Layer) {
  require not_undone(one, layer) == not_undone(other, layer)
  claim not_undone(one + rest, layer) == not_undone(other + rest, layer)

  if rest.size > 0 { same_after(one, other, rest[..rest.size - 1], layer) }
}

// Wherever a readable file is cut, it gives the page as of its last complete action.
pub proof fn a_cut_file_gives_its_page_so_far(file: [u8], size: Size) {
  require size < file.size

  spec complete = format.complete_records(file, size)
  claim if format.read(file) returns whole {
    read(file[..size]) succeeds
      and read(file[..size]).is_cut_short
      and complete <= whole.actions.size
      and read(file[..size]).page == replay(whole.actions[..complete])
  }

  format.a_cut_file_gives_its_complete_actions(file, size)
}

proof fn draws_add_their_strokes(
  before: [Action],
  draws: [Action],
  whose: Layer,
  strokes: [Stroke],
) {
  require draws.size == strokes.size
  require every i, stroke in strokes { draws[i] == :change(whose, :draw(stroke)) }
  claim every layer: Layer {
    played(not_undone(before + draws, layer))
      == played(not_undone(before, layer)) + if layer == whose { strokes } else { [] }
  }

  if draws.size > 0 {
    draws_add_their_strokes(before, draws[..draws.size - 1], whose, strokes[..strokes.size - 1])
  }
}
