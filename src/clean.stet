// Makes a copy of a page that has none of its history.
import ./format { History }
import ./old { Old }
import ./page { Reading }

pub type UnfaithfulCopy {}

// Has the old recorder draw each stroke that's left. The copy may replace its original, so both
// readers have to find the same page in it, and find it cut short if the original is.
pub fn record(original: Reading) -> List<u8> {
  claim if succeeds {
    page.read(result) == original
      and every action in format.actions_in(result) { action is :change(_, :draw(_)) }
  }

  actions = original.page.redrawn()
  var file = Old.record(actions)
  if original.is_cut_short {
    file.truncate(Size.of(file.size - format.closing_size) else fail UnfaithfulCopy {})
  }

  history = format.read(file) catch _ { fail UnfaithfulCopy {} }
  if history != History { actions, is_cut_short: original.is_cut_short }
      or Old.read(file) != original {
    fail UnfaithfulCopy {}
  }

  file
}
