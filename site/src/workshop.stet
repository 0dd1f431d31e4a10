// The draft that this tab is working on.
import storage
import ./draft { Change, Draft, starter }

// Each tab has its own draft. A new one takes up the draft that was last changed in any of them.
live latest_draft = storage.slot("draft", starter)
live tab_draft = storage.slot("tab-draft", starter, area: :tab)
pub live draft = @tab_draft.found else @latest_draft.value
pub live design = @draft.design()

// From here on, no other tab can change this one's draft.
pub fn take_up_draft() { @tab_draft.set(@draft) }

pub fn apply(change: Change) {
  var changed = copy @draft
  changed.apply(change)
  @latest_draft.set(changed)
  @tab_draft.set(changed)
}
