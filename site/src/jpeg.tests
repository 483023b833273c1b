// Reads enough of a JPEG to test a saved print. A JPEG stores each block of 8 by 8 pixels as its
// average and then its detail, and this keeps only the average. It expects what a canvas writes,
// which is a baseline file with three channels and no restart markers.
import test_tabs { TestColor }

pub type Picture { pub readonly width: Int, pub readonly height: Int, channels: List<Channel> }

// The file is written a tile at a time, and a channel has `span` by `span` blocks in each tile.
// `step` is what one unit of a stored average is worth, in eighths of a level.
data Channel { span: Int, step: Int, averages: List<Int> = [] }

// A Huffman code, with how many symbols it has of each length from 1 to 16 bits.
data Code { counts: List<u8>, symbols: List<u8> }

data Bits { bytes: [u8], position: Int = 0 }

// A tile is this many pixels across.
const tile_size = 16

pub fn Picture.new(file: [u8]) -> Picture {
  require file.be16(0) == 0xffd8

  var picture = Picture { width: 0, height: 0, channels: [] }
  var steps = Map<u8, Int>(), codes = Map<u8, Code>(), at = 2
  loop {
    end = at + 2 + number_at(file, at + 2)
    body = file[at + 4..end]
    match file[at + 1] {
      0xdb => steps[body[0]] = body[1]
      0xc4 => codes[body[0]] = Code { counts: body[1..17], symbols: body[17..] }
      0xc0 => {
        picture.height = number_at(body, 1)
        picture.width = number_at(body, 3)
        picture.channels = body[6..].chunks(3).map(channel => Channel {
          span: channel[1] & 15,
          step: steps.get(channel[2]) else panic("the steps come before the frame"),
        })
      }
      0xda => {
        picture.read_tiles(file[end..], body[1..], codes)
        return picture
      }
      else => {}
    }

    at = end
  }
}

fn number_at(bytes: [u8], at: Int) -> Int { bytes.be16(at) else panic("the file is cut short") }

// `choices` has two bytes for each channel, and the second names its pair of codes.
fn Picture.read_tiles(edit self, scan: [u8], choices: [u8], codes: Map<u8, Code>) {
  require @channels.map(channel => channel.span) == [2, 1, 1]

  var bits = Bits { bytes: scan }
  for _ in 0..@width.ceil_div(tile_size) * @height.ceil_div(tile_size) {
    for i, edit channel in @channels {
      choice = choices[2 * i + 1]
      for_average = codes.get(choice >> 4) else panic("the codes come before the scan")
      for_detail = codes.get(16 + (choice & 15)) else panic("the codes come before the scan")
      for _ in 0..channel.span * channel.span {
        change = bits.signed(bits.symbol(for_average))
        channel.averages.push((channel.averages.last() else 0) + change)
        bits.skip_detail(for_detail)
      }
    }
  }
}

// Each symbol has a count of zeros, and the size of the number that follows them. 0 ends the block.
fn Bits.skip_detail(edit self, code: Code) {
  var left = 63
  while left > 0 {
    symbol = @symbol(code)
    if symbol == 0 { return }
    _ = @signed(symbol % 16)
    left -= symbol / 16 + 1
  }
}

fn Bits.symbol(edit self, code: Code) -> Int {
  var offset = 0, shorter = 0
  for count in code.counts {
    offset = 2 * offset + @next()
    if offset < count { return code.symbols[shorter + offset] }
    offset -= count
    shorter += count
  }

  panic("these bits aren't in the code")
}

fn Bits.signed(edit self, size: Int) -> Int {
  var number = 0
  for _ in 0..size { number = 2 * number + @next() }
  if 2 * number < 1 << size { number + 1 - (1 << size) } else { number }
}

// A byte of 255 is followed by a zero that isn't part of the picture.
fn Bits.next(edit self) -> Int {
  byte = @bytes[@position / 8]
  bit = (byte >> (7 - @position % 8)) & 1
  @position += 1
  if @position % 8 == 0 and byte == 255 { @position += 8 }
  bit
}

// The brightness is that of the pixel's block, and the hue that of its tile.
pub fn Picture.color(self, x: Int, y: Int) -> TestColor {
  [light, blue, red] = @channels.map(channel => @level(channel, x, y)) else panic("there are three")
  TestColor {
    r: 128 + light + red * 1402 / 1000,
    g: 128 + light - (blue * 344 + red * 714) / 1000,
    b: 128 + light + blue * 1772 / 1000,
    a: 255,
  }
}

fn Picture.level(self, channel: Channel, x: Int, y: Int) -> Int {
  require 0 <= x < @width and 0 <= y < @height

  tile = y / tile_size * @width.ceil_div(tile_size) + x / tile_size
  (across, down) =
    (x % tile_size * channel.span / tile_size, y % tile_size * channel.span / tile_size)
  channel.averages[(tile * channel.span + down) * channel.span + across] * channel.step / 8
}
