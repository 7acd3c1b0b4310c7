import ../life/body { Body }
import ../life/fish { Fish }
import ../life/octopus { Octopus }
import ../life/track { Leader }

// Bibo, Koki and Lula swim in a row, this many meters from the middle and well above the octopus.
fn party_at(meters: [F32]) -> Party {
  var party = Party {
    octopus: Octopus { id: 0, body: Body { at: Vec2.zero(), facing: vec2(1, 0) } },
  }

  for id, x in meters {
    party.companions.push(Fish {
      id,
      species: :wrasse,
      body: Body { at: vec2(x, -2), facing: vec2(1, 0) },
    })
  }

  party
}

fn fish_named(tags: [Tag]) -> List<Text> { tags[1..].map(tag => tag.name).sorted() }

test "a fish's tag is left out only where there's no room, and the leader keeps its own" {
  expect fish_named(place(party_at([0, 1, 2]), Camera {}, [])) == ["Bibo", "Koki", "Lula"]
  var tight = party_at([0, 0.3, 2])
  showing = place(tight, Camera {}, [])
  expect fish_named(showing) == ["Bibo", "Lula"]

  tight.octopus.leader = Leader { fish: 1, species: :wrasse }
  expect fish_named(place(tight, Camera {}, showing)) == ["Koki", "Lula"]
}

test "a fish's tag gives way to the octopus's" {
  var party = party_at([0.5])
  party.companions[0].body.at.y = 0.8
  expect place(party, Camera {}, []).map(tag => tag.name) == ["Inka the Bold"]
}

test "a tag that only just fits stays as it was, so it doesn't flicker" {
  close = party_at([0, 0.74])
  expect fish_named(place(close, Camera {}, [])) == ["Bibo"]
  expect fish_named(place(close, Camera {}, place(party_at([0, 1]), Camera {}, [])))
    == ["Bibo", "Koki"]
}
