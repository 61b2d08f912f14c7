import crc
import test_tabs { BrowserTab, css, in_row, open_tab, wait }
import time
import ./parcel { sample_loaf }

with test_tabs

// A test has no gzip, but the format allows blocks that aren't compressed.
fn as_gzip(plain: [u8]) -> List<u8> {
  var packed: List<u8> = [0x1f, 0x8b, 8, 0, 0, 0, 0, 0, 0, 255]
  for block in plain.chunks(65_535) {
    packed.push(0)
    packed.put_le16(u16(block.size))
    packed.put_le16(~u16(block.size))
    packed.extend(block)
  }

  packed.extend([1, 0, 0, 255, 255])
  packed.put_le32(crc.crc32(0, plain))
  packed.put_le32(u32(plain.size))
  packed
}

pub fn sample_file() -> List<u8> {
  Parcel { picture: [], dough: as_gzip(parcel.flatten(sample_loaf())) }.wrap()
}

// Puts a file on the shelf, as an earlier day would have. Returns its id.
pub fn shelve(tab: BrowserTab, arrival: Str, file: [u8]) -> Text {
  id = "{(time.parse(arrival) else panic("that isn't a time")).ms()}_sample"
  tab.store_file("loaves/{id}", file)
  id
}

pub fn open_shelf(tab: BrowserTab) {
  tab.click("Shelf")
  wait(1s)
}

pub fn times(tab: BrowserTab) -> List<Text> { tab.texts(css(".loaf time")) }

const how_to_fill = "The shelf is empty. When the van reaches the island, your loaf is kept here."

test "an empty shelf says how to fill it, and then lists another tab's loaves, newest first" {
  tab = open_tab("/")
  open_shelf(tab)
  expect tab.is_visible(how_to_fill)
  for arrival in ["2027-01-08T09:30:00Z", "1999-12-31T23:59:00Z", "2027-01-09T14:05:00Z"] {
    _ = shelve(tab, arrival, Parcel { picture: [], dough: [] }.wrap())
  }

  wait(1s)
  expect times(tab) == ["Jan 9, 2027, 2:05 PM", "Jan 8, 2027, 9:30 AM", "Dec 31, 1999, 11:59 PM"]
  expect not tab.is_visible(how_to_fill)
  tab.press("escape")
  expect times(tab).is_empty() and tab.is_focused("Shelf")
}

pub fn throw_away(tab: BrowserTab, time: Str, answer: Str) {
  tab.click(in_row(time, "Throw away"))
  tab.click(css(".confirm button", text: answer))
  wait(1s)
}

test "a shelf of 300 loaves fits a phone, and can be worked by keyboard" {
  set_time_limit(5m)
  tab = open_tab("/")
  tab.resize(390, 760)
  for k in 0..300 {
    arrival = "2027-01-08T{(k / 60).zero_pad(2)}:{(k % 60).zero_pad(2)}:00Z"
    _ = shelve(tab, arrival, Parcel { picture: [], dough: [] }.wrap())
  }

  tab.press_in("Shelf", "enter")
  wait(1s)
  expect times(tab)[0] == "Jan 8, 2027, 4:59 AM" and times(tab).size < 30
  expect not tab.overflows_horizontally(css(".shelf ul")) and tab.bounding_box(css(".shelf")).x >= 0

  // Escape only takes back the question.
  tab.press_in(in_row("Jan 8, 2027, 4:58 AM", "Throw away"), "enter")
  tab.press("escape")
  wait(1s)
  expect times(tab)[1] == "Jan 8, 2027, 4:58 AM"
  tab.press("enter")
  tab.press_in(css(".confirm button", text: "Throw away"), "enter")
  wait(1s)
  expect times(tab)[..2] == ["Jan 8, 2027, 4:59 AM", "Jan 8, 2027, 4:57 AM"]

  tab.scroll_by(css(".shelf ul"), 0, 100_000)
  wait(1s)
  expect times(tab).last() == "Jan 8, 2027, 12:00 AM"
}
