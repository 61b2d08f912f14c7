// A finished loaf, as it's kept, visited and pictured. It belongs to no day, and never changes.
import page
import ./coast
import ./dough { SavedDough }

// An id is the arrival in milliseconds, and then something random.
pub data Label { key id: Text, arrival: Moment }

pub fn Label.new(arrival: Moment) -> Label { Label { id: "{arrival.ms()}_{page.uuid()}", arrival } }

pub type Loaf { pub readonly label: Label, pub readonly dough: Frozen<SavedDough> }
  claim @dough.door == coast.causeway_length

// It's none unless the dough reaches the island.
pub fn Loaf.of(take label: Label, take dough: SavedDough) -> Loaf? {
  claim (result is none) == (dough.door != coast.causeway_length)
  claim if result is some(loaf) { identical(loaf.dough.value, dough) and loaf.label == label }

  if dough.door != coast.causeway_length { return none }
  Loaf { label, dough: Frozen.of(dough) }
}
