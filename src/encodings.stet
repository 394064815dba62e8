// Recognizes logs that aren't plain text. No phrase would match in one, so its board would pass.

pub table Encoding | label: Str {
  gzip             | "gzip"
  bzip2            | "bzip2"
  xz               | "xz"
  lzma             | "lzma"
  zstd             | "zstd"
  lz4              | "lz4"
  zip              | "zip"
  seven_zip        | "7z"
  rar              | "RAR"
  utf16            | "UTF-16"
  utf32            | "UTF-32"
}

// `detect` looks at no more than this many bytes.
pub const head_size = 4096

pub fn detect(log: [u8]) -> Encoding? {
  head = log.first_items(head_size)
  if compression_of(head) is some(encoding) { return encoding }
  if is_wide(head, 4) { return :utf32 }
  if is_wide(head, 2) { return :utf16 }
  none
}

// A serial line often begins with noise, so each signature is at least three bytes long.
fn compression_of(head: [u8]) -> Encoding? {
  match head {
    [0x1f, 0x8b, 0x08, ..] => :gzip
    ['B', 'Z', 'h', _, '1', 'A', 'Y', ..] | ['B', 'Z', 'h', _, 0x17, 'r', 'E', ..] => :bzip2
    [0xfd, '7', 'z', 'X', 'Z', ..] => :xz
    [0x5d, 0, 0, _, _, 0xff, 0xff, 0xff, 0xff, ..] => :lzma
    [0x28, 0xb5, 0x2f, 0xfd, ..] | [0x50..=0x5f, 0x2a, 0x4d, 0x18, ..] => :zstd
    [0x04, 0x22, 0x4d, 0x18, ..] | [0x02, 0x21, 0x4c, 0x18, ..] => :lz4
    ['P', 'K', 3, 4, ..] => :zip
    ['7', 'z', 0xbc, 0xaf, ..] => :seven_zip
    ['R', 'a', 'r', '!', 0x1a, ..] => :rar
    else => none
  }
}

// Reads the head as code units of `width` bytes, in each byte order.
fn is_wide(head: [u8], width: Int) -> Bool {
  [false, true].any(is_big_endian => {
    units = List.filled_by(head.size / width, at => {
      unit_of(head[at * width..(at + 1) * width], is_big_endian)
    })

    look_like_text(units)
  })
}

fn unit_of(bytes: [u8], is_big_endian: Bool) -> Int {
  var unit = 0
  for at in 0..bytes.size {
    unit = unit * 256 + bytes[if is_big_endian { at } else { bytes.size - 1 - at }]
  }

  unit
}

// Serial noise can give any one of these signs, so it takes two.
fn look_like_text(units: [Int]) -> Bool {
  is_marked = units.first() == 0xfeff
  text = units[Int(is_marked)..]
  is_mostly_ascii = text.is_empty() or 2 * text.count(unit => 1 <= unit <= 0x7f) > text.size
  has_word = text.split_where(unit => unit is not 0x21..=0x7e).any(word => word.size >= 4)
  Int(is_marked) + Int(is_mostly_ascii) + Int(has_word) >= 2
}

pub proof fn head_is_enough(log: [u8]) { claim detect(log) == detect(log.first_items(head_size)) }

expect detect([0xff, 0xfe, '2', 0, '0', 0]) == :utf16
expect detect([0xfe, 0xff, 0, '2', 0, '0']) == :utf16
expect detect("BZh91AY&SY") == :bzip2
expect detect([0xfd, '7', 'z', 'X', 'Z', 0]) == :xz
expect detect([0x28, 0xb5, 0x2f, 0xfd]) == :zstd
expect detect(['7', 'z', 0xbc, 0xaf, 0x27, 0x1c]) == :seven_zip
expect detect("Rar!\u{1a}\u{7}") == :rar
expect detect([0xff, 0xfe, 0, 0, 'B', 'I', 'O', 'S']) is none
expect detect(concat([[0xfe, 0xff, 0], "BIOS"])) is none
expect detect("\r\u{0}".repeat(10)) is none
expect detect("") is none
