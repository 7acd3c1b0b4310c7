import shading { Vec2, vec2 }
import ./body { Body }
import ./species { Species }

fn body_at(at: Vec2) -> Body { Body { at, facing: vec2(1, 0) } }

fn goatfish() -> Fish {
  Fish { id: 99, species: :goatfish, body: body_at(Vec2.zero()) }
}

// What a fish can tell of a party. The fish is at the middle of the reef.
data Offer { meters: F32 = 10, luck: F32 = 0, company: List<Species> = [] }

// The parties are on opposite sides of the fish.
fn parties_of(first: Offer, second: Offer) -> List<Party> {
  var parties = List<Party>()
  for id, offer in [first, second] {
    body = body_at(vec2(if id == 0 { offer.meters } else { -offer.meters }, 0))
    parties.push(Party {
      octopus: Octopus { id, body },
      companions: offer.company.map(species => Fish { id: 0, species, body }),
      luck: offer.luck,
    })
  }

  parties
}

// The party that it reaches within half a minute.
fn joins(take stray: Stray, parties: [Party]) -> OctopusId? {
  for _ in 0..600 {
    if stray.step(parties, Traffic(2, []), 0.05) is some(host) { return host }
  }

  none
}

// It tries both orders, so that a tie can't pass for a preference.
fn prefers(better: Offer, worse: Offer) -> Bool {
  joins(Stray { fish: goatfish() }, parties_of(better, worse)) == 0
    and joins(Stray { fish: goatfish() }, parties_of(worse, better)) == 1
}

test "a fish joins the octopus that has flushed more lately, and will swim farther for that" {
  expect prefers(Offer { luck: 1 }, Offer {})
  expect prefers(Offer { luck: 6 }, Offer { luck: 3 })
  expect prefers(Offer { luck: 6, meters: 15 }, Offer { meters: 5 })
}

test "a fish joins the nearer octopus, and won't cross the reef for a lucky one" {
  expect prefers(Offer { meters: 9 }, Offer {})
  expect prefers(Offer {}, Offer { luck: 6, meters: 40 })
}

test "a fish avoids a crowd, and most of all one of its own species" {
  expect prefers(Offer {}, Offer { company: [:sergeant] })
  expect prefers(Offer { company: [:sergeant] }, Offer { company: [:goatfish] })
  expect prefers(Offer {}, Offer { luck: 6, company: List.filled(20, :sergeant) })
}

test "a fish on its way to one octopus turns to another that strikes lucky" {
  var stray = Stray { fish: goatfish() }
  expect stray.step(parties_of(Offer { luck: 1 }, Offer {}), Traffic(2, []), 0.05) is none
    and stray.bound_for == 0
  expect joins(stray, parties_of(Offer { luck: 1 }, Offer { luck: 9 })) == 1
}

test "a fish won't go straight back to the octopus that it left, however good that looks" {
  parties = parties_of(Offer { meters: 1, luck: 50 }, Offer { meters: 20 })
  expect joins(Stray { fish: goatfish() }, parties) == 0
  expect joins(Stray { fish: goatfish(), shunned: 0 }, parties) == 1
  expect joins(Stray { fish: goatfish(), shunned: 0 }, parties[..1]) is none
}
