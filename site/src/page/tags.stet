// The names that float under the animals, and which of them there's room for.
import shading { Vec2, vec2 }
import ../life/party { Party }
import ../life/species { Species }
import ./camera { Camera }
import ./names

// A tag that was left out needs more room than one that's showing, so that it doesn't flicker.
const gap_to_stay: F32 = 1
const gap_to_appear: F32 = 7

// The octopus has no `species`. `pixel` is the middle of the tag's top edge. The tag is drawn at
// just its `size`, so it needn't be measured.
pub data Tag { key name: Text, species: Species?, pixel: Vec2, size: Vec2 }

fn Tag.new(name: Str, species: Species?, pixel: Vec2) -> Tag {
  Tag { name, species, pixel, size: vec2(F32(name.bytes.sum(width_of) + 10), 17) }
}

// In pixels, and enough for a wide font at the size that style.css gives.
table width_of(letter: u8) -> Int {
  'f' or 'i' or 'j' or 'l' or 'r' or 't' or ' ' => 5
  'm' or 'w' or 'M' or 'W' => 13
  'A'..='Z'                => 9
  else                     => 8
}

fn Tag.is_clear_of(self, other: Tag, gap: F32) -> Bool {
  (apart, needed) = ((@pixel - other.pixel).abs(), (@size + other.size) / 2 + gap)
  apart.x >= needed.x or apart.y >= needed.y
}

// The octopus always has its tag. Its leader has the first call on the room that's left, and then
// the fish whose tags are `showing`.
pub fn place(party: Party, camera: Camera, showing: [Tag]) -> List<Tag> {
  under_octopus = camera.pixel_of(party.octopus.body.at + vec2(0, 1.15))
  var placed: List<Tag> = [Tag(names.of_octopus(party.octopus.id), none, under_octopus)]

  // From far away the fish's names would only be a heap, so they're left out.
  if camera.scale < 28 { return placed }

  (shown, leader) =
    (Set.of(showing.map(tag => tag.name)), party.octopus.leader.map(one => names.of_fish(one.fish)))
  wanted = party.companions.map(
    fish => Tag(names.of_fish(fish.id), fish.species, camera.pixel_of(fish.body.at + vec2(0, 0.42)))
  )
  for tag in wanted.sorted_by(one => (one.name != leader, not shown.has(one.name))) {
    gap = if shown.has(tag.name) { gap_to_stay } else { gap_to_appear }
    if placed.all(other => tag.is_clear_of(other, gap)) { placed.push(tag) }
  }

  placed
}
