import codec
import server/scenarios
import ./command { faults, triage }

test "what a compressor writes isn't taken for plain text" {
  // What each command made of "ECC error\n", cut short after 32 bytes.
  (label, _command, hex) = each(
    ("gzip", "gzip", "1f8b080000000000000373757656482d2aca2fe20200e45ce3b00a000000"),
    ("bzip2", "bzip2", "425a6839314159265359a35ff2cf0000025580001040000a0002009000200031"),
    ("xz", "xz", "fd377a585a000004e6d6b4460200210116000000742fe5a30100094543432065"),
    ("lzma", "xz -Flzma", "5d00008000ffffffffffffffff002290ec4065395ffeef4e8db22effff9b3a00"),
    ("lzma", "xz -Flzma -9", "5d00000004ffffffffffffffff002290ec4065395ffeef4e8db22effff9b3a00"),
    ("zstd", "zstd", "28b52ffd0458510000454343206572726f720a25c409b2"),
    ("zstd", "pzstd", "502a4d18040000001700000028b52ffd0458510000454343206572726f720a25"),
    ("lz4", "lz4", "04224d186440a70a000080454343206572726f720a000000005357735d"),
    ("lz4", "lz4 -l", "02214c180b000000a0454343206572726f720a"),
    ("zip", "zip", "504b03041400080008003a6b275e00000000000000000a000000030000006f6e"),
    ("bzip2", "bzip2 < /dev/null", "425a683917724538509000000000"),
  )

  expect detect(codec.from_hex(hex) else panic("it's hex"))?.label == label
}

// Writes text as UTF-16 if the width is 2, and as UTF-32 if it's 4.
fn widened(text: Str, width: Int, is_big_endian: Bool) -> List<u8> {
  var pairs = List<u16>()
  pairs.extend_utf16(text)
  units = if width == 2 {
    pairs.map(unit => u32(unit))
  } else {
    text.char_list().map(char => u32(Int(char)))
  }

  units.flat_map(unit => {
    bytes = unit.le_bytes()
    if is_big_endian { bytes[..width].reversed() } else { copy bytes[..width] }
  })
}

const fault_line = "2027-01-06 08:00:00 ECC error\r\n"

type Banner = List<Char> where it.size <= 500

fn spelled(banner: [Char]) -> Text { banner.map(char => "{char}").join("") }

test "marked wide text is noticed, whatever it begins with" (banner: Banner, is_big_endian: Bool) {
  (label, width) = each(("UTF-16", 2), ("UTF-32", 4))
  text = each("", "\r\n", spelled(banner) + fault_line)
  expect detect(widened("\u{feff}{text}", width, is_big_endian))?.label == label
}

test "unmarked wide text is noticed, if it's mostly ASCII" (banner: Banner, is_big_endian: Bool) {
  (label, width) = each(("UTF-16", 2), ("UTF-32", 4))
  text = spelled(banner) + fault_line.repeat(1 + banner.size)
  expect detect(widened(text, width, is_big_endian))?.label == label
}

// What a serial line gives while a board powers up, or at the wrong speed.
table Noise | byte: u8 {
  nul       | 0
  ones      | 0xff
  glitch    | 0xfe
  high      | 0x80
  cr        | '\r'
}

test "a plain log isn't refused for the noise before it" (noise: List<Noise>, run: u8) {
  head = noise.first_items(12).map(each => each.byte) + List.filled(20 * Int(run), u8(0))
  expect detect(concat([head, fault_line])) is none
}

fn check_unread(name: Str, contents: [u8], label: Str) {
  run = triage(faults, [(name, contents)])
  expect run.exit_code == 2 and run.stdout.starts_with("ERROR {name}\n")
  expect run.stderr == "triage: {name}: is {label} data, so convert it to plain text\n"
}

test "a compressed log doesn't pass" with scenarios {
  check_unread("old.gz", concat([[0x1f, 0x8b, 0x08], "rest"]), "gzip")
}

test "a faulty board doesn't pass because its log is zipped, or is UTF-16" with scenarios {
  // Each is "ECC error", as zip and pzstd begin to write it, or in UTF-16 after a box's corner.
  (label, hex) = each(
    ("zip", "504b03041400080008003a6b275e00000000000000000a000000030000006f6e6573757656482d2aca2f"),
    ("zstd", "502a4d18040000001700000028b52ffd0458510000454343206572726f720a25c409b2"),
    ("UTF-16", "fffe0c2545004300430020006500720072006f007200"),
  )

  check_unread("odd", codec.from_hex(hex) else panic("it's hex"), label)
}
