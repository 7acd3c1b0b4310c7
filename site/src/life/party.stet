// One octopus, and the shrimp that it has put to flight.
import ../rules/ledger { CreviceId }
import ./habitat { Habitat }
import ./octopus { Octopus }
import ./shrimp { Runaway }

pub data Party { octopus: Octopus, runaways: List<Runaway> = [] }

pub fn Party.step(edit self, edit habitat: Habitat, seconds: F32) {
  if @octopus.step(edit habitat, 1.5, seconds) is some(crevice) { @flush(edit habitat, crevice) }
  for index in reverse 0..@runaways.size {
    @runaways[index].dash(habitat, seconds)
    runaway = @runaways[index]
    if @snatch(edit habitat, runaway) or runaway.try_to_hide(edit habitat) {
      _ = @runaways.remove(index)
    }
  }
}

fn Party.flush(edit self, edit habitat: Habitat, crevice: CreviceId) {
  flushed = shrimp.flush_all(edit habitat, crevice)
  at = habitat.reef.crevices[crevice]
  habitat.announce(:pounced(@octopus.id, flushed.size), at, at)
  @runaways.append(flushed)
}

fn Party.snatch(edit self, edit habitat: Habitat, runaway: Runaway) -> Bool {
  is_in_reach = @octopus.body.distance_to(runaway.body.at) < octopus.reach
  if not runaway.is_exposed() or not is_in_reach or @octopus.busy_arms > 0 { return false }
  @octopus.busy_arms = 0.4
  if not habitat.dice.chance(0.5) or not habitat.ledger.eat(runaway.id, :octopus(@octopus.id)) {
    return false
  }

  habitat.announce(
    :eaten(runaway.id, :octopus(@octopus.id), @octopus.id),
    runaway.body.at,
    @octopus.body.at,
  )
  true
}
