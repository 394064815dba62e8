// Drops the NULs and the color codes that a console prints among a line's characters.

part proofs/noise

const escape: u8 = 0x1b
const beginnings = ascii_set("\u{0}\u{1b}")
const parameters = ascii_set("0123456789;:")

// What's left of a line without its NULs, and then, in one pass, without its color codes.
pub spec fn cleaned(line: [u8]) -> [u8] { without_colors(without_nuls(line)) }

spec fn without_nuls(bytes: [u8]) -> [u8] { bytes.filter(byte => byte != 0) }

spec fn without_colors(bytes: [u8]) -> [u8] {
  claim every byte in result { bytes.has(byte) }

  first = bytes.first() else return []
  if bytes.find_where(byte => byte is 'm' | 'K' | 'B') is some(last)
      and is_color_code(bytes[..last + 1]) {
    without_colors(bytes[last + 1..])
  } else {
    [first] + without_colors(bytes[1..])
  }
}

// Tools print ESC[K and ESC(B along with their colors, so those count too.
spec fn is_color_code(bytes: [u8]) -> Bool {
  bytes is [0x1b, '[', 'K'] | [0x1b, '(', 'B']
    or (bytes is [0x1b, '[', .., 'm']
      and every i in 2..bytes.size - 1 { bytes[i] is '0'..='9' | ';' | ':' })
}

// Noise hides nothing: wherever it's put in a line with no ESC of its own, just that line is left.
pub proof fn only_the_text_is_left(pieces: [List<u8>]) {
  require every piece in pieces { is_noise(piece) or not (piece.has(0) or piece.has(escape)) }
  claim cleaned(pieces.flat_map(piece => piece))
    == pieces.flat_map(piece => if is_noise(piece) { [] } else { piece })

  if pieces.first() is some(first) {
    spec rest = pieces[1..].flat_map(piece => piece)
    prove pieces == [first] + pieces[1..]
    first_piece_is_cleaned(first, rest)
    only_the_text_is_left(pieces[1..])
  }
}

spec fn is_noise(piece: [u8]) -> Bool { piece == [0] or is_color_code(without_nuls(piece)) }

// A quick test, so that most lines needn't be copied.
pub fn may_be_in(line: [u8]) -> Bool {
  claim result or cleaned(line) == line

  proof if not line.has(0) and not line.has(escape) { plain_start_stays(line, line.size) }
  line.find_in(beginnings) is not none
}

pub fn clean(line: [u8]) -> List<u8> {
  claim result == cleaned(line)

  if line.has(0) { drop_colors(drop_nuls(line)) } else { drop_colors(line) }
}

fn drop_nuls(line: [u8]) -> List<u8> {
  claim result == without_nuls(line)

  var kept = List<u8>(), rest = line
  kept.reserve(line.size)
  while rest.find(0) is some(at) {
    invariant kept + without_nuls(rest) == without_nuls(line)

    prove rest == rest[..at] + [0] + rest[at + 1..]
    kept.extend(rest[..at])
    rest = rest[at + 1..]
  }

  kept.extend(rest)
  kept
}

fn drop_colors(bytes: [u8]) -> List<u8> {
  claim result == without_colors(bytes)

  var kept = List<u8>(), rest = bytes
  kept.reserve(bytes.size)
  while rest.find(escape) is some(at) {
    invariant kept + without_colors(rest) == without_colors(bytes)

    proof plain_start_stays(rest, at)
    if color_code_size(rest[at..]) is some(size) {
      kept.extend(rest[..at])
      rest = rest[at + size..]
    } else {
      kept.extend(rest[..at + 1])
      rest = rest[at + 1..]
    }
  }

  proof plain_start_stays(rest, rest.size)
  kept.extend(rest)
  kept
}

// Returns the size of the color code that the bytes begin with.
fn color_code_size(bytes: [u8]) -> Int? {
  claim if result is some(size) {
    0 < size <= bytes.size and is_color_code(bytes[..size])
  } else {
    every size in 0..=bytes.size { not is_color_code(bytes[..size]) }
  }

  if bytes is [0x1b, '[', 'K', ..] | [0x1b, '(', 'B', ..] { return 3 }
  if not bytes.starts_with([escape, '[']) { return none }
  last = bytes.skip(2, parameters)
  if bytes.get(last) is some('m') { last + 1 } else { none }
}
