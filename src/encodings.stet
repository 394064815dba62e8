// Recognizes logs that aren't plain text. No phrase would match in one, so its board would pass.

pub table Encoding | label: Str {
  gzip             | "gzip"
  bzip2            | "bzip2"
  xz               | "xz"
  zstd             | "zstd"
  utf16            | "UTF-16"
}

// A serial line often begins with noise, so each signature is at least three bytes long.
pub fn detect(head: [u8]) -> Encoding? {
  match head {
    [0x1f, 0x8b, 0x08, ..] => :gzip
    ['B', 'Z', 'h', _, '1', 'A', 'Y', ..] => :bzip2
    [0xfd, '7', 'z', 'X', 'Z', ..] => :xz
    [0x28, 0xb5, 0x2f, 0xfd, ..] => :zstd
    [0xff, 0xfe, 1..=0x7f, 0, ..] | [0xfe, 0xff, 0, 1..=0x7f, ..] => :utf16
    else => none
  }
}

// `detect` looks at no more than this many bytes.
pub const head_size = 7

pub proof fn head_is_enough(log: [u8]) { claim detect(log) == detect(log.first_items(head_size)) }

expect detect([0xff, 0xfe, '2', 0, '0', 0]) == :utf16
expect detect([0xfe, 0xff, 0, '2', 0, '0']) == :utf16
expect detect("BZh91AY&SY") == :bzip2
expect detect([0xfd, '7', 'z', 'X', 'Z', 0]) == :xz
expect detect([0x28, 0xb5, 0x2f, 0xfd]) == :zstd
expect detect([0xff, 0xfe, 0, 0, 'B', 'I', 'O', 'S']) is none
expect detect("") is none
