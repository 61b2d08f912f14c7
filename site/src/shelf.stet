// The loaves that this browser keeps. Each has keys of its own, so no tab can overwrite another's.
import browser
import page
import ./parcel { Parcel }
import ./world { SavedWorld }

pub const folder = "loaves/"

// An id is the arrival in milliseconds, and then something random.
pub data Label { key id: Text, arrival: Moment }

pub fn Label.new(arrival: Moment) -> Label { Label { id: "{arrival.ms()}_{page.uuid()}", arrival } }

fn label_for(key: Str) -> Label? {
  id = try key.strip_prefix(folder)
  Label { id, arrival: try Moment.checked_from_ms(try id.cut('_').0.to_int()) }
}

fn Label.loaf_key(self) -> Text { "{folder}{@id}" }

// An empty file is kept here until the gulls are let in. Even a full browser can remove one.
fn Label.waiting_key(self) -> Text { "waiting/{@id}" }

// `picture` is a small JPEG.
pub data Loaf { label: Label, baked: Frozen<SavedWorld>, picture: List<u8> = [] }

// This goes up whenever this tab changes which loaves there are.
pub var changes = 0

// They're newest first. It's none if the browser refuses.
pub fn labels() -> List<Label>? {
  files = try await Storage.files(folder)
  files.filter_map(((key, _)) => label_for(key)).sorted_by(label => label.arrival.ms()).reversed()
}

// Returns false if the browser is full, or refuses.
pub fn put(loaf: Loaf) -> Bool {
  // No other loaf is written over, and none is thrown away to make room.
  claim before Storage.set_file(key, file) {
    not key.starts_with("loaves/") or (key == "loaves/{loaf.label.id}" and file is not none)
  }

  // A loaf is never called kept unless the browser has said that it's on disk.
  claim if result {
    Storage.set_file(key: "loaves/{loaf.label.id}") returned true
  }

  dough = await gzipped(parcel.flatten(loaf.baked.dough)) catch _ { return false }
  wrapped = Parcel { picture: loaf.picture, dough }.wrap()

  // In this order, a tab that's closed halfway can't leave a loaf that seems to have been eaten.
  is_kept =
    await store(loaf.label.waiting_key(), []) and await store(loaf.label.loaf_key(), wrapped)
  if is_kept { @changes += 1 } else { await stop_waiting(loaf.label) }
  is_kept
}

// Returns false if the browser refuses.
pub fn remove(label: Label) -> Bool {
  claim before Storage.set_file(key, _) {
    not key.starts_with("loaves/") or key == "loaves/{label.id}"
  }

  if not await Storage.set_file(label.loaf_key(), none) { return false }
  @changes += 1
  await stop_waiting(label)
  true
}

fn store(key: Str, contents: [u8]) -> Bool {
  await Storage.set_file(key, Files.from_bytes("loaf", "application/octet-stream", contents))
}

pub fn is_waiting(label: Label) -> Bool { await Storage.get_file(label.waiting_key()) is :found(_) }

pub fn stop_waiting(label: Label) {
  claim before Storage.set_file(key, _) { not key.starts_with("loaves/") }

  _ = await Storage.set_file(label.waiting_key(), none)
}

// These two give none if the loaf can't be read.
pub fn picture_of(label: Label) -> File? {
  Files.from_bytes("loaf.jpg", "image/jpeg", (try await parcel_of(label)).picture)
}

pub fn fetch(label: Label) -> Loaf? {
  Parcel { picture, dough } = try await parcel_of(label)
  flat = await gunzipped(dough) catch _ { return none }
  Loaf { label, baked: Frozen.of(try SavedWorld.waiting(try parcel.unflatten(flat))), picture }
}

fn parcel_of(label: Label) -> Parcel? {
  :found(file) = await Storage.get_file(label.loaf_key()) else return none
  parcel.unwrap(try await Files.read_bytes(file))
}

fn gzipped(plain: [u8]) -> List<u8> {
  stream = Blob([Uint8Array(plain)]).stream().pipe_through(CompressionStream(:gzip))
  (await Response(stream).array_buffer()).list()
}

fn gunzipped(packed: [u8]) -> List<u8> {
  stream = Blob([Uint8Array(packed)]).stream().pipe_through(DecompressionStream(:gzip))
  (await Response(stream).array_buffer()).list()
}
