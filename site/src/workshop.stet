// The draft that this tab is working on.
import storage
import widgets/dialog
import ./design { Design }
import ./draft { Change, Draft, starter }

// Each tab has its own draft. A new one takes up the draft that was last changed in any of them.
live latest_draft = storage.slot("draft", starter)
live tab_draft = storage.slot("tab-draft", starter, area: :tab)
pub live draft = @tab_draft.found else @latest_draft.value
pub live design = @draft.design()

// From here on, no other tab can change this one's draft.
pub fn take_up_draft() { @tab_draft.set(@draft) }

pub fn apply(change: Change) {
  changed = draft_after(change)
  @latest_draft.set(changed)
  @tab_draft.set(changed)
}

fn draft_after(change: Change) -> Draft {
  var changed = copy @draft
  changed.apply(change)
  changed
}

// Whole drafts are compared, since work in a row that was taken away can be brought back.
pub fn start_from(title: Str, design: Design) {
  change = Change.start_from(title, design)
  if draft_after(change) == @draft { return }
  if @draft == starter or await ask_to_replace(title) { apply(change) }
}

fn ask_to_replace(title: Str) -> Bool {
  await dialog.confirm(
    "Replace your draft?",
    detail: "It will be replaced by a copy of “{title}”, and you can't get it back.",
    accept: "Replace",
    decline: "Keep it",
    is_destructive: true,
  )
}
