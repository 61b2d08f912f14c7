// The bytes that a loaf is stored as.
import bytes { Bytes }
import crc
import ./dough { SavedDough }

// `picture` is a small JPEG, and `dough` is what `flatten` gives, after gzip. They're apart so that
// a list of loaves needn't unpack them.
pub data Parcel is Bytes { picture: List<u8>, dough: List<u8> }

// A checksum comes first, since damage to a number would otherwise pass for another number.
pub fn Parcel.wrap(self) -> List<u8> {
  claim unwrap(result) == self

  contents = bytes.encode(self)
  var wrapped = List<u8>()
  wrapped.put_be32(crc.crc32(0, contents))
  wrapped + contents
}

pub fn unwrap(wrapped: [u8]) -> Parcel? {
  checksum = try wrapped.be32(0)
  if checksum != crc.crc32(0, wrapped[4..]) { return none }
  bytes.try_decode<Parcel>(wrapped[4..])
}

pub fn flatten(dough: SavedDough) -> List<u8> {
  // Every cell, cut and seed comes back as it was.
  claim unflatten(result) is some(same) and identical(same, dough)

  bytes.encode(dough)
}

pub fn unflatten(flat: [u8]) -> SavedDough? { bytes.try_decode<SavedDough>(flat) }
