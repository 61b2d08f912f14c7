// Loaves to put on the shelf, without playing a day for each.
import crc
import shading { vec2 }
import test_tabs { BrowserTab }
import time
import ../coast
import ../dough { Dough, SavedDough }
import ../parcel { Parcel }
import ./doughs { work }

// Finished dough with a fold to the north at 90 paces, a leaf at 35, a V at 60, sesame at 75 and
// poppy at 110. It's quicker to make than a real loaf, since only the first 130 paces are worked
// out.
pub fn sample_dough(has_fold: Bool = true) -> SavedDough {
  var dough = Dough(3, length: 130)
  for second in 1..=70 { dough.step(min(F32(second) * 4.4, 130), 1000) }
  work(edit dough, :slash, [vec2(25, 4), vec2(45, 4)], tenths: 10)
  work(edit dough, :slash, [vec2(54, -2), vec2(60, 12), vec2(66, -2)], tenths: 10)
  if has_fold {
    work(edit dough, :knead, [vec2(90, -4), vec2(90, -60)], tenths: 10)
  }

  for _ in 0..20 { dough.step(130, 1000) }
  work(edit dough, :seeds(:poppy), [vec2(110, 12)], tenths: 10)
  work(edit dough, :seeds(:sesame), [vec2(75, 12)], tenths: 10)
  dough.step(coast.causeway_length, 1000)
  await dough.save()
}

pub fn sample_file(has_fold: Bool = true) -> List<u8> {
  Parcel { picture: [], dough: as_gzip(parcel.flatten(sample_dough(has_fold: has_fold))) }.wrap()
}

// A test has no gzip, but the format allows blocks that aren't compressed.
fn as_gzip(plain: [u8]) -> List<u8> {
  var packed: List<u8> = [0x1f, 0x8b, 8, 0, 0, 0, 0, 0, 0, 255]
  for block in plain.chunks(65_535) {
    packed.push(0)
    packed.put_le16(u16(block.size))
    packed.put_le16(~u16(block.size))
    packed.extend(block)
  }

  packed.extend([1, 0, 0, 255, 255])
  packed.put_le32(crc.crc32(0, plain))
  packed.put_le32(u32(plain.size))
  packed
}

// Puts a file on the shelf, as an earlier day would have. Returns its id.
pub fn shelve(tab: BrowserTab, arrival: Str, file: [u8]) -> Text {
  id = "{(time.parse(arrival) else panic("that isn't a time")).ms()}_sample"
  tab.store_file("loaves/{id}", file)
  id
}
