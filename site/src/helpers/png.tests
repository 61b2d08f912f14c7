// Just enough of a PNG reader to look at a picture that a browser has saved.
import test_tabs { TestColor }

pub type Image { pub readonly width: Int, channels: Int, pixels: List<u8> }

pub fn Image.at(self, x: Int, y: Int) -> TestColor {
  k = (y * @width + x) * @channels
  TestColor { r: @pixels[k], g: @pixels[k + 1], b: @pixels[k + 2], a: 255 }
}

fn number_at(file: [u8], at: Int) -> Int { file.be32(at) else panic("the file is cut short") }

pub fn decode(file: [u8]) -> Image {
  expect file[1..4] == "PNG".bytes and file[24] == 8
  var packed = List<u8>(), at = 8
  while at < file.size {
    size = number_at(file, at)
    if file[at + 4..at + 8] == "IDAT".bytes { packed.extend(file[at + 8..at + 8 + size]) }
    at += size + 12
  }

  (width, channels) = (number_at(file, 16), if file[25] == 6 { 4 } else { 3 })
  Image { width, channels, pixels: unfiltered(inflated(packed[2..]), width * channels, channels) }
}

fn unfiltered(rows: [u8], stride: Int, channels: Int) -> List<u8> {
  var pixels = List<u8>()
  for y, row in rows.chunks(stride + 1) {
    for x, byte in row[1..] {
      k = pixels.size
      left: Int = if x >= channels { pixels[k - channels] } else { 0 }
      up: Int = if y > 0 { pixels[k - stride] } else { 0 }
      corner: Int = if x >= channels and y > 0 { pixels[k - stride - channels] } else { 0 }
      guess = match row[0] {
        0 => 0
        1 => left
        2 => up
        3 => (left + up) / 2
        else => [left, up, corner].min_by(near => (left + up - corner - near).abs()) else 0
      }

      pixels.push(u8.wrap(guess + byte))
    }
  }

  pixels
}

type Bits { bytes: [u8], at: Int = 0 }

fn Bits.next(edit self, count: Int) -> Int {
  var number = 0
  for k in 0..count {
    number += ((Int(@bytes[(@at + k) / 8]) >> ((@at + k) % 8)) & 1) << k
  }

  @at += count
  number
}

// A Huffman code. Each key is a 1, and then the bits that stand for a symbol.
fn code_for(lengths: [Int]) -> Map<Int, Int> {
  var code = Map<Int, Int>(), next = 1
  for length in 1..=15 {
    next *= 2
    for symbol, own in lengths {
      if own == length { code[replace(edit next, next + 1)] = symbol }
    }
  }

  code
}

fn Bits.symbol(edit self, code: Map<Int, Int>) -> Int {
  var key = 1
  while not code.has(key) { key = key * 2 + @next(1) }
  code[key]
}

fn Bits.codes(edit self) -> (Map<Int, Int>, Map<Int, Int>) {
  (literals, distances, count) = (@next(5) + 257, @next(5) + 1, @next(4) + 4)
  order = [16, 17, 18, 0, 8, 7, 9, 6, 10, 5, 11, 4, 12, 3, 13, 2, 14, 1, 15]
  var of_lengths = List.filled(19, 0), lengths = List<Int>()
  for symbol in order[..count] { of_lengths[symbol] = @next(3) }
  code = code_for(of_lengths)
  while lengths.size < literals + distances {
    symbol = @symbol(code)
    match symbol {
      16 => lengths.grow_by(3 + @next(2), lengths[lengths.size - 1])
      17 => lengths.grow_by(3 + @next(3), 0)
      18 => lengths.grow_by(11 + @next(7), 0)
      else => lengths.push(symbol)
    }
  }

  (code_for(lengths[..literals]), code_for(lengths[literals..]))
}

// A length or a distance. Each `group` of symbols covers twice the range of the one before.
fn Bits.amount(edit self, symbol: Int, group: Int) -> Int {
  if symbol < group { return symbol }
  extra = symbol / group - 1
  ((group + symbol % group) << extra) + @next(extra)
}

fn fixed_codes() -> (Map<Int, Int>, Map<Int, Int>) {
  lengths = List.filled(144, 8) + List.filled(112, 9) + List.filled(24, 7) + List.filled(8, 8)
  (code_for(lengths), code_for(List.filled(32, 5)))
}

fn inflated(packed: [u8]) -> List<u8> {
  var bits = Bits { bytes: packed }, plain = List<u8>(), is_last = false
  while not is_last {
    is_last = bits.next(1) == 1
    kind = bits.next(2)
    if kind == 0 {
      bits.at = bits.at.ceil_div(8) * 8
      for _ in 0..bits.next(32) & 0xffff { plain.push(u8(bits.next(8))) }
      continue
    }

    (literals, distances) = if kind == 1 { fixed_codes() } else { bits.codes() }
    loop {
      symbol = bits.symbol(literals)
      if symbol == 256 { break }
      if symbol < 256 {
        plain.push(u8(symbol))
        continue
      }

      length = if symbol == 285 { 258 } else { bits.amount(symbol - 257, 4) + 3 }
      distance = bits.amount(bits.symbol(distances), 2) + 1
      for _ in 0..length { plain.push(plain[plain.size - distance]) }
    }
  }

  plain
}
