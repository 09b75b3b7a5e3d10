const shelf: List<Volume> = [
  Volume { name: "kha", last_leaf: 99_999 },
  Volume { name: "ཀ", last_leaf: 20 },
]

test "a citation reads back as the place that it cites" (number: Number, turn: Number, part: Part) {
  place = Place { leaf: LeafId { volume: 0, number, turn }, part }
  expect parse(place.cite(shelf), shelf) == place
}

test "reads a line of a leaf that shares its number" {
  expect parse("ཀ:12~2b.3", shelf)
    == Place { leaf: LeafId { volume: 1, number: 12, turn: 2 }, part: :line(:b, 3) }
}

test "refuses what isn't a place in these volumes" {
  text = each("", "12a", "ga:1", "ཀ:21", "ཀ:0", "ཀ:", "ཀ:1c", "ཀ:1a.", "ཀ:1a.0", "ཀ:1~", "ཀ:1a3")
  expect parse(text, shelf) fails Mistake { .. }
}

test "places are in the order of the volume list, and then of their numbers" {
  ordered = ["kha:9b.9", "kha:9b.10", "kha:10a.1", "kha:10b", "kha:10~2a.1", "kha:11", "ཀ:1"]
  index = each(1..7)
  expect parse(ordered[index - 1], shelf).last_key() < parse(ordered[index], shelf).first_key()
}
