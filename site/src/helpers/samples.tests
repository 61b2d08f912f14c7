// Loaves to put on the shelf, without playing a day for each.
import crc
import test_tabs { BrowserTab }
import time
import ../parcel { Parcel, sample_loaf }

pub fn sample_file() -> List<u8> {
  Parcel { picture: [], dough: as_gzip(parcel.flatten(sample_loaf())) }.wrap()
}

// A test has no gzip, but the format allows blocks that aren't compressed.
fn as_gzip(plain: [u8]) -> List<u8> {
  var packed: List<u8> = [0x1f, 0x8b, 8, 0, 0, 0, 0, 0, 0, 255]
  for block in plain.chunks(65_535) {
    packed.push(0)
    packed.put_le16(u16(block.size))
    packed.put_le16(~u16(block.size))
    packed.extend(block)
  }

  packed.extend([1, 0, 0, 255, 255])
  packed.put_le32(crc.crc32(0, plain))
  packed.put_le32(u32(plain.size))
  packed
}

// Puts a file on the shelf, as an earlier day would have. Returns its id.
pub fn shelve(tab: BrowserTab, arrival: Str, file: [u8]) -> Text {
  id = "{(time.parse(arrival) else panic("that isn't a time")).ms()}_sample"
  tab.store_file("loaves/{id}", file)
  id
}
