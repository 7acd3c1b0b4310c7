// A shrimp that has been flushed, and is dashing for another crevice.
import shading { Vec2, sin }
import ../rules/ledger { CreviceId, Hunter, Ledger, ShrimpId }
import ./body { Body }
import ./habitat { Habitat }
import ./tally { has_no_new_deeds, has_told_all }

// Nobody can catch a shrimp until it has come out from under the octopus.
const head_start: F32 = 0.35

// A shrimp turns back from a blocker that's this near, but only once. Then it takes its chances.
const shying_distance: F32 = 0.95

pub data Runaway {
  id: ShrimpId,
  body: Body,
  origin: CreviceId,
  refuge: CreviceId,
  age: F32 = 0,
  has_shied: Bool = false,
}

pub spec fn count_of(runaways: [Runaway], id: ShrimpId) -> Int {
  runaways.count(runaway => runaway.id == id)
}

// Whether just the same shrimp have begun or stopped swimming as have begun or stopped fleeing in
// the ledger.
pub spec fn match_books(was: [Runaway], now: [Runaway], old_books: Ledger, books: Ledger) -> Bool {
  every id: ShrimpId {
    count_of(now, id) - count_of(was, id)
      == Int(books.fleeing.has(id)) - Int(old_books.fleeing.has(id))
  }
}

// Whether this shrimp, if there is one, has stopped fleeing, and no other has stopped or begun.
pub spec fn stops_only(shrimp: ShrimpId?, old_books: Ledger, books: Ledger) -> Bool {
  every id: ShrimpId {
    Int(old_books.fleeing.has(id)) - Int(books.fleeing.has(id)) == Int(shrimp == id)
  }
}

spec fn has_same_meals(old_books: Ledger, books: Ledger) -> Bool {
  every hunter: Hunter { books.meals_of(hunter) == old_books.meals_of(hunter) }
}

// Flushes every shrimp that's in a crevice. They burst out in all directions.
pub fn flush_all(edit habitat: Habitat, origin: CreviceId) -> List<Runaway> {
  require origin < habitat.ledger.hidden.size
  claim result.size == old habitat.ledger.hidden[origin] and habitat.ledger.hidden[origin] == 0
  claim match_books([], result, old habitat.ledger, habitat.ledger)
  claim has_same_meals(old habitat.ledger, habitat.ledger)
  claim identical(habitat.news, old habitat.news)

  var runaways = List<Runaway>()
  while habitat.ledger.flush(origin) is some(id) {
    facing = habitat.dice.bearing()
    body = Body {
      at: habitat.reef.crevices[origin],
      facing,
      velocity: facing * 3,
      stroke: habitat.dice.between(0, 6),
    }

    exit = habitat.dice.below(habitat.reef.exits[origin].size)
    runaways.push(Runaway { id, body, origin, refuge: habitat.reef.exits[origin][exit] })
  }

  runaways
}

pub fn Runaway.is_exposed(self) -> Bool { @age > head_start }

// It moves in jerks, with a flick of its tail for each.
pub fn Runaway.dash(edit self, habitat: Habitat, seconds: F32) {
  claim @id == old @id

  @age += seconds
  refuge = habitat.reef.crevices[@refuge]
  @body.beat(2.6, seconds)
  @body.swim_to(refuge, 1.9 + sin(@body.stroke) * 1.6, 7, seconds)
  @body.turn(refuge, 9, seconds)
}

// If the blocker is in its way, it makes for the exit that's farthest from the blocker. It returns
// whether it has turned.
pub fn Runaway.shy_from(edit self, blocker: Vec2, habitat: Habitat) -> Bool {
  claim @id == old @id
  claim if result { @has_shied and not old @has_shied } else { identical(self, old self) }
  claim if result {
    @refuge != old @refuge and habitat.reef.exits[@origin].has(@refuge)
  }

  if @has_shied or @body.distance_to(blocker) > shying_distance { return false }
  crevices = habitat.reef.crevices
  if (crevices[@refuge] - @body.at).dot(blocker - @body.at) < 0 { return false }

  others = habitat.reef.exits[@origin].filter(exit => exit != @refuge)
  @refuge = others.max_by(exit => (crevices[exit] - blocker).length()) else return false
  @has_shied = true
  true
}

// Hides the shrimp if it has reached its refuge, and says whether it has.
pub fn Runaway.try_to_hide(self, edit habitat: Habitat) -> Bool {
  claim stops_only(if result { @id } else { none }, old habitat.ledger, habitat.ledger)
  claim has_same_meals(old habitat.ledger, habitat.ledger)
  claim has_no_new_deeds(old habitat.news, habitat.news) and has_told_all(old habitat, habitat, 0)

  refuge = habitat.reef.crevices[@refuge]
  if @body.distance_to(refuge) > 0.2 { return false }
  if not habitat.ledger.shelter(@id, @refuge) { panic("it's fleeing, and to another crevice") }
  habitat.announce(:escaped(@id), @body.at, refuge)
  true
}
