// The loaves that this browser keeps. Each has keys of its own, so no tab can overwrite another's.
import browser
import ./loaf { Label, Loaf }
import ./parcel { Parcel }

pub const folder = "loaves/"

fn label_for(key: Str) -> Label? {
  id = try key.strip_prefix(folder)
  Label { id, arrival: try Moment.checked_from_ms(try id.cut('_').0.to_int()) }
}

fn loaf_key(label: Label) -> Text { "{folder}{label.id}" }

// An empty file is kept here until the gulls are let in. Even a full browser can remove one.
fn waiting_key(label: Label) -> Text { "waiting/{label.id}" }

// This goes up whenever this tab changes which loaves there are.
pub var changes = 0

// They're newest first. It's none if the browser refuses.
pub fn labels() -> List<Label>? {
  files = try await Storage.files(folder)
  files.filter_map(((key, _)) => label_for(key)).sorted_by(label => label.arrival.ms()).reversed()
}

// `picture` is a small JPEG for the list. Returns false if the browser is full, or refuses.
pub fn put(loaf: Loaf, picture: [u8]) -> Bool {
  // No other loaf is written over, and none is thrown away to make room.
  claim before Storage.set_file(key, file) {
    not key.starts_with("loaves/") or (key == "loaves/{loaf.label.id}" and file is not none)
  }

  // A loaf is never called kept unless the browser has said that it's on disk.
  claim if result {
    Storage.set_file(key: "loaves/{loaf.label.id}") returned true
  }

  dough = await gzipped(parcel.flatten(loaf.dough)) catch _ { return false }
  wrapped = Parcel { picture, dough }.wrap()

  // In this order, a tab that's closed halfway can't leave a loaf that seems to have been eaten.
  is_kept = await store(waiting_key(loaf.label), []) and await store(loaf_key(loaf.label), wrapped)
  if is_kept { @changes += 1 } else { await stop_waiting(loaf.label) }
  is_kept
}

// Returns false if the browser refuses.
pub fn remove(label: Label) -> Bool {
  claim before Storage.set_file(key, _) {
    not key.starts_with("loaves/") or key == "loaves/{label.id}"
  }

  if not await Storage.set_file(loaf_key(label), none) { return false }
  @changes += 1
  await stop_waiting(label)
  true
}

fn store(key: Str, contents: [u8]) -> Bool {
  await Storage.set_file(key, Files.from_bytes("loaf", "application/octet-stream", contents))
}

pub fn is_waiting(label: Label) -> Bool { await Storage.get_file(waiting_key(label)) is :found(_) }

pub fn stop_waiting(label: Label) {
  claim before Storage.set_file(key, _) { not key.starts_with("loaves/") }

  _ = await Storage.set_file(waiting_key(label), none)
}

// These two give none if the loaf can't be read.
pub fn picture_of(label: Label) -> File? {
  Files.from_bytes("loaf.jpg", "image/jpeg", (try await parcel_of(label)).picture)
}

pub fn fetch(label: Label) -> Loaf? {
  stored = try await parcel_of(label)
  flat = await gunzipped(stored.dough) catch _ { return none }
  Loaf.of(label, try parcel.unflatten(flat))
}

fn parcel_of(label: Label) -> Parcel? {
  :found(file) = await Storage.get_file(loaf_key(label)) else return none
  parcel.unwrap(try await Files.read_bytes(file))
}

fn gzipped(plain: [u8]) -> List<u8> {
  stream = Blob([Uint8Array(plain)]).stream().pipe_through(CompressionStream(:gzip))
  (await Response(stream).array_buffer()).list()
}

fn gunzipped(packed: [u8]) -> List<u8> {
  stream = Blob([Uint8Array(packed)]).stream().pipe_through(DecompressionStream(:gzip))
  (await Response(stream).array_buffer()).list()
}
