// Makes a copy of a page that has none of its history.
import ./format { History }
import ./old { Old }
import ./page { Page, Reading }

pub type UnfaithfulCopy {}

// Has the old recorder draw each stroke that's left. The copy may replace its original, so both
// readers have to find the same page in it.
pub fn record(original: Page) -> List<u8> {
  claim if succeeds {
    page.read(result) == Reading { page: original, is_cut_short: false }
      and every action in format.actions_in(result) { action is :change(_, :draw(_)) }
  }

  actions = original.redrawn()
  file = Old.record(actions)
  history = format.read(file) catch _ { fail UnfaithfulCopy {} }
  if history != History { actions, is_cut_short: false }
      or Old.read(file) != Reading { page: original, is_cut_short: false } {
    fail UnfaithfulCopy {}
  }

  file
}
