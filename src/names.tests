// Letters that change with case, that have other forms, or that join the one before them.
const pieces: [Str] = [
  "a",
  "7",
  "７",
  "ö",
  "o\u{308}",
  "ß",
  "ı",
  "ς",
  "ǆ",
  "ﬁ",
  "ж",
  "ㄱ",
  "ㅏ",
  "가",
  "\u{11a8}",
  "品",
]

test "a plate has one spelling, which reads back as itself" {
  for first in pieces {
    for second in pieces {
      plate = Plate.read("{first}{second}") else panic("those are letters and digits")
      expect Plate.read(plate.text()) == plate
      for gap in [" ", "-", ".", "\u{3000}", "－"] {
        expect Plate.read("{first}{gap}{second}") == plate
      }
    }
  }
}
