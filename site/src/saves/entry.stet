// How one of My tables is written under its key, and how the shelf is read back from those.
import json { Json }
import ../rules/progress { Record }
import ../tables/design { Design }
import ../tables/shelf { Kept, Shelf }

// My tables lists the entries by their places. `deleted` hides a table of an older save.
pub type Entry = deleted | listed(place: Int, stored: Stored, own_win: List<Int>?)
pub Entry is Json { is_saved = true }

// A Kept in the stored format, where the win on a table of one's own is written beside it.
pub type Stored = own(Design) | shared(Design, Record)
pub Stored is Json

pub fn Stored.kept(self, take own_win: List<Int>?) -> Kept {
  match self {
    :own(made) => :own(made, own_win)
    :shared(made, record) => :shared(made, record)
  }
}

pub fn Entry.of(kept: Kept, place: Int) -> Entry {
  claim result.kept() == kept and result.place() == place

  match kept {
    :own(made, win) => :listed(place, :own(made), win)
    :shared(made, record) => :listed(place, :shared(made, record), none)
  }
}

fn Entry.kept(self) -> Kept? {
  if self is :listed(_, stored, own_win) { stored.kept(own_win) } else { none }
}

fn Entry.place(self) -> Int {
  if self is :listed(place, _, _) { place } else { 0 }
}

// A table keeps its place, and a new one goes last.
pub fn place_for(id: Str, entries: Map<Text, Entry>) -> Int {
  if entries.get(id) is some(:listed(place, _, _)) { return place }
  (entries.map((_, entry) => entry.place()).max() else 0) + 1
}

// Each entry replaces its table on the shelf, or else goes after those that are there.
pub fn with_entries(take shelf: Shelf, entries: Map<Text, Entry>) -> Shelf {
  claim every id, entry in entries { result.tables.get(id) == entry.kept() }
  claim every id: Text {
    entries.has(id) or result.tables.get(id) == (old shelf).tables.get(id)
  }

  // Tabs that add tables at the same moment may give them one place.
  ids = entries.keys().sorted_by(id => (entries[id].place(), id[..]))
  for i, id in ids {
    invariant every done in ids[..i] { shelf.tables.get(done) == entries[done].kept() }

    if entries[id].kept() is some(kept) { shelf.tables[id] = kept } else { shelf.delete(id) }
  }

  shelf
}
