// How dropping color codes goes through a line, a piece at a time.
part of noise

proof fn plain_start_stays(bytes: [u8], size: Int) {
  require 0 <= size <= bytes.size, every i in 0..size { bytes[i] != escape }
  claim without_colors(bytes) == bytes[..size] + without_colors(bytes[size..])
  decreases size

  if size > 0 { plain_start_stays(bytes[1..], size - 1) }
}

proof fn first_piece_is_cleaned(piece: [u8], rest: [u8]) {
  require is_noise(piece) or not (piece.has(0) or piece.has(escape))
  claim cleaned(piece + rest) == (if is_noise(piece) { [] } else { piece }) + cleaned(rest)

  spec start = without_nuls(piece)
  spec whole = start + without_nuls(rest)
  if not is_color_code(start) { plain_start_stays(whole, start.size) }
}
