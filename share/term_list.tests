test "outer spaces, blank lines and repeats are ignored, but accents count" {
  expect read(" wool \n\nWool\r\n\u{a0}glass beads").spellings() == ["wool", "glass beads"]
  expect read("Métis\nMetis\nMÉTIS\nMe\u{301}tis").spellings() == ["Métis", "Metis"]
  expect read(" \n\t\n").is_empty()
  expect read("Métis").has(" MÉTIS ") and not read("Métis").has("Metis")
}

test "a term has up to 120 characters" {
  expect read("ᐃ".repeat(120)).terms.size == 1
  expect read("ᐃ".repeat(121)) fails e
    and e.message == "“{"ᐃ".repeat(121)}” is over 120 characters."
  expect read("x".repeat(5_000)) fails e and e.message.size < 600
}

test "a list has up to 20,000 terms, not counting repeats" {
  full = List.filled_by(20_000, n => "t{n}").join("\n")
  expect read("{full}\nT7").terms.size == 20_000
  expect read("{full}\nsilk") fails e
    and e.message == "A list takes up to 20,000 terms, so there's no room for “silk”."
}

test "a list reads back as it's written" (lines: List<Text>) {
  list = read(lines.join("\n")) catch _ { return }
  expect read(list.text()) == list
}

test "a sentence names up to ten" {
  numbers = List.filled_by(11, n => "{n}")
  expect first_few(numbers[..10], 10) == "0, 1, 2, 3, 4, 5, 6, 7, 8, 9"
  expect first_few(numbers, 5_000) == "0, 1, 2, 3, 4, 5, 6, 7, 8, 9, and 4,990 more"
}
