import crc
import test_tabs { BrowserTab, css, open_tab, wait }
import time
import ./parcel { sample_loaf }

with test_tabs

// A test has no gzip, but the format allows blocks that aren't compressed.
fn as_gzip(plain: [u8]) -> List<u8> {
  var packed: List<u8> = [0x1f, 0x8b, 8, 0, 0, 0, 0, 0, 0, 255]
  for block in plain.chunks(65_535) {
    packed.push(0)
    packed.put_le16(u16(block.size))
    packed.put_le16(~u16(block.size))
    packed.extend(block)
  }

  packed.extend([1, 0, 0, 255, 255])
  packed.put_le32(crc.crc32(0, plain))
  packed.put_le32(u32(plain.size))
  packed
}

pub fn sample_file() -> List<u8> {
  Parcel { picture: [], dough: as_gzip(parcel.flatten(sample_loaf())) }.wrap()
}

// Puts a file on the shelf, as an earlier day would have. Returns its id.
pub fn shelve(tab: BrowserTab, arrival: Str, file: [u8]) -> Text {
  id = "{(time.parse(arrival) else panic("that isn't a time")).ms()}_sample"
  tab.store_file("loaves/{id}", file)
  id
}

pub fn open_shelf(tab: BrowserTab) {
  tab.click("Shelf")
  wait(1s)
}

pub fn times(tab: BrowserTab) -> List<Text> { tab.texts(css(".loaf time")) }

const how_to_fill = "The shelf is empty. When the van reaches the island, your loaf is kept here."

test "an empty shelf says how to fill it, and then lists another tab's loaves, newest first" {
  tab = open_tab("/")
  open_shelf(tab)
  expect tab.is_visible(how_to_fill)
  for arrival in ["2027-01-08T09:30:00Z", "1999-12-31T23:59:00Z", "2027-01-09T14:05:00Z"] {
    _ = shelve(tab, arrival, Parcel { picture: [], dough: [] }.wrap())
  }

  wait(1s)
  expect times(tab) == ["Jan 9, 2027, 2:05 PM", "Jan 8, 2027, 9:30 AM", "Dec 31, 1999, 11:59 PM"]
  expect not tab.is_visible(how_to_fill)
  tab.press("escape")
  expect times(tab).is_empty() and tab.is_focused("Shelf")
}
