// The words are spelled backward, so that nobody has to read them here.
fn forward(word: Str) -> Text { word.bytes.reversed().utf8_lossy() }

test "the fish that the page opens with aren't named with insults" {
  (id, word) = each((231, "ogaD"), (352, "yzzeL"), (656, "hctiB"), (701, "sggiN"))
  expect of_fish(id) != forward(word)
}
