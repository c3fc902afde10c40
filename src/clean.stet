// Makes a copy of a page that has none of its history.
import ./format { History }
import ./ink { Action, Layer }
import ./old { Old }
import ./page { Page, Reading }

pub type UnfaithfulCopy {}

// Has the old recorder draw each stroke that's left. The copy may replace its original, so both
// readers have to find the same page in it.
pub fn record(page: Page) -> List<u8> {
  var actions = List<Action>()
  for layer in Layer.all {
    for stroke in page.strokes(layer) { actions.push(:change(layer, :draw(stroke))) }
  }

  file = Old.record(actions)
  history = format.read(file) catch _ { fail UnfaithfulCopy {} }
  if history != History { actions, is_cut_short: false }
      or Old.read(file) != Reading { page, is_cut_short: false } {
    fail UnfaithfulCopy {}
  }

  file
}
