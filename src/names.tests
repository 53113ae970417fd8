// Letters that change with case, that have other forms, or that join the one before them.
const pieces: [Str] = [
  "a",
  "7",
  "７",
  "ö",
  "o\u{308}",
  "ß",
  "ı",
  "ς",
  "ǆ",
  "ﬁ",
  "ж",
  "ㄱ",
  "ㅏ",
  "가",
  "\u{11a8}",
  "品",
]

test "a plate has one spelling, which reads back as itself" {
  for first in pieces {
    for second in pieces {
      plate = Plate.read("{first}{second}") else panic("those are letters and digits")
      expect Plate.read(plate.text()) == plate
      for gap in [" ", "-", ".", "\u{3000}", "－"] {
        expect Plate.read("{first}{gap}{second}") == plate
      }
    }
  }
}

test "every letter spells the same plate in each of its cases" {
  for pair in unicode.case_pairs().chunks(2) {
    [one, other] = pair.filter_map(code => Char.of(u32(code))) else panic("those are characters")

    // One accent folds to the Greek letter iota, and an accent alone isn't a plate.
    if not (unicode.is_letter(one) and unicode.is_letter(other)) { continue }
    plate = Plate.read("{one}")
    expect Plate.read("{other}") == plate

    // Ŀ is an L and a middle dot, which no plate may have.
    expect (plate is none) == (one is 'Ŀ' | 'ŀ')
  }
}

test "letters that differ by more than case spell different plates" {
  expect Plate.read("İ") != Plate.read("I") and Plate.read("ß") != Plate.read("SS")
}
