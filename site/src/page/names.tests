// These are spelled backward, so that nobody has to read them here.
const rude_stems = [
  "esra", "hcteb", "hctib", "knihc", "kcoc", "nooc", "parc", "tnuc", "ogad", "kcid", "ekyd", "gaf",
  "kuf", "kcuf", "koog", "omoh", "paj", "zij", "ekik", "xok", "zel", "ilol", "ognom", "izan",
  "orgen", "gin", "pin", "ikap", "odep", "ssip", "atup", "miuq", "epar", "obmas", "xes", "tihs",
  "tuls", "zaps", "cips", "akus", "xus", "tit", "tawt", "knaw", "gow", "pow", "diy",
]

fn is_rude(name: Str) -> Bool {
  backward = name.lower_ascii().bytes.reversed()
  rude_stems.any(stem => backward.contains(stem))
}

test "the fish that the page opens with aren't named with insults" {
  expect not is_rude(of_fish(each(231, 352, 656, 701)))
}

// A list can't have every such word, so read the new names whenever a syllable changes.
test "no animal on a full reef has a rude word in its name" {
  expect List.filled_by(2000, id => id).filter(id => is_rude(of_fish(id))) == []
  expect List.filled_by(220, id => id).filter(id => is_rude(of_octopus(id))) == []
}
