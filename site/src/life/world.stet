// Everything that lives on the reef.
import ./body { Body }
import ./habitat { Habitat }
import ./octopus { Octopus }
import ./party { Party }
import ./reef { Reef }

const crevices_per_octopus = 7

// A party's place in the list is its octopus's id.
pub type World { pub readonly habitat: Habitat, pub readonly parties: List<Party> }

pub fn World.new(take reef: Reef, seed: u32) -> World {
  var habitat = Habitat(reef, seed), parties = List<Party>()
  for id in 0..habitat.reef.crevices.size / crevices_per_octopus {
    at = habitat.reef.crevices[id * crevices_per_octopus]
    body = Body { at, facing: habitat.dice.bearing(), stroke: habitat.dice.between(0, 6) }

    // Their clocks differ, so that they don't all set off together.
    parties.push(Party { octopus: Octopus { id, body, clock: habitat.dice.between(-4, 2) } })
  }

  World { habitat, parties }
}

pub fn World.step(edit self, seconds: F32) {
  @habitat.step(seconds)
  for edit party in @parties { party.step(edit @habitat, seconds) }
}
