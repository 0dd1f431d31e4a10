// The made stalls that this browser has listed.
import storage
import worker
import widgets/dialog
import ./check { check }
import ./collection { Entry, Source }
import ./design { Design }
import ./made { Made, Title }

// Each stall is a record of its own, so two tabs that save at once can't lose each other's.
live records = storage.records<Entry>("stalls")
pub live all = @records.all.values().sorted_by(entry => entry.number).map(entry => entry.made)
pub live is_loaded = not @records.is_loading
pub live is_stored = @records.is_saved
pub live has_failed = @records.has_failed

pub fn find(id: Str) -> Made? { @records.all.get(id)?.made }

// Why a link's or a flip's stall can't be played. It's `unavailable` if Check couldn't be loaded.
pub type Refusal = impossible | unknown | unavailable

// A listed stall has passed Check already, and keeps its own title.
pub fn find_or_check(title: Title, design: Design) -> Made {
  await until @is_loaded
  if find(design.id()) is some(listed) { return listed }
  verdict = await worker.run(() => check(title, design)) else fail Refusal.unavailable
  match verdict {
    :playable(made) => made
    :impossible => fail Refusal.impossible
    :unknown => fail Refusal.unknown
  }
}

// Returns false if there's no room.
pub fn add(made: Made, source: Source) -> Bool {
  await until @is_loaded
  entry = collection.entry_for(@records.all, made, source) else return false
  @records.set(made.design.id(), entry)
  true
}

// Its score and its game are kept elsewhere, and so are there if it returns.
pub action ask_to_remove(made: Made) {
  skip if running

  if await dialog.confirm(
    "Remove “{made.name()}”?",
    detail: "Its best score is kept, in case it comes back.",
    accept: "Remove",
    decline: "Keep it",
    is_destructive: true,
  ) {
    @records.remove(made.design.id())
  }
}
