// Reads a length the way a clerk would, in sixteenths.
fn read_back(written: Str) -> Int? {
  var length = 0
  for piece in (try written.strip_suffix(`"`)).split_text("\u{a0}") {
    (top, bottom) = piece.cut('/')
    length += 16 * (try top.to_int()) / (try (bottom else "1").to_int())
  }

  length
}

test "every length that the page can show reads back as itself" {
  for length in 0..=7 * 16 { expect read_back(inches(length)) == length }
  for quarters in 0..=24 { expect read_back(quarter_inches(quarters)) == 4 * quarters }
}
