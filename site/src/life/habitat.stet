// What all the animals share: the reef, its shrimp, the time, and the news of what has just
// happened.
import shading { Vec2, noise, smoothstep, vec2 }
import ../rules/ledger { CreviceId, Hunter, Ledger, OctopusId, ShrimpId }
import ../rules/memory { FishId }
import ./dice { Dice }
import ./reef { Reef }

pub type Happening =
  | stocked(crevice: CreviceId)
  | pounced(octopus: OctopusId, leader: FishId?, flushed: Size, finders: Set<FishId>)
  | blocked(octopus: OctopusId, blocker: FishId)
  | eaten(shrimp: ShrimpId, hunter: Hunter, flusher: OctopusId)
  | escaped(shrimp: ShrimpId)
  | punched(octopus: OctopusId, fish: FishId)

// An event reaches from one place to another, as from a shrimp to the mouth that takes it.
pub data Event { what: Happening, from: Vec2, to: Vec2, time: F64 }

pub const news_seconds = 2.0

pub const scoop_reach: F32 = 3

// On average, new shrimp come to each crevice this often.
const settling_seconds: F32 = 72

// New shrimp pass by a crevice that has this many already.
const comfortable_crowd = 3

// `visited` has the time when a hunter last set off for each crevice.
pub data Habitat {
  reef: Reef,
  ledger: Ledger,
  dice: Dice,
  visited: List<F64>,
  time: F64 = 0,
  news: List<Event> = [],
  larvae_due: F32 = 0,
}

pub fn Habitat.new(take reef: Reef, seed: u32) -> Habitat {
  count = reef.crevices.size
  var habitat = Habitat {
    reef,
    ledger: Ledger(count),
    dice: Dice(seed),
    visited: List.filled(count, -99.0),
  }

  habitat.settle_larvae(settling_seconds * 0.6)
  habitat
}

pub fn Habitat.step(edit self, seconds: F32) {
  @time += seconds
  oldest = @time - news_seconds
  @news.retain(event => event.time > oldest)
  @settle_larvae(seconds)
}

pub fn Habitat.announce(edit self, what: Happening, from: Vec2, to: Vec2) {
  @news.push(Event { what, from, to, time: @time })
}

// Whether just the crevices within three meters of this place have been emptied. No shrimp has
// stopped fleeing, been eaten or got away, and the dice haven't been rolled.
pub spec fn Habitat.is_scooped_from(self, before: Habitat, at: Vec2) -> Bool {
  identical(self, Habitat { ..before, ledger: @ledger, news: @news })
    and @ledger.is_only_scooped_from(before.ledger)
    and @ledger.hidden.size == before.ledger.hidden.size
    and every crevice, count in before.ledger.hidden {
      is_in_patch = @reef.crevices.get(crevice) is some(middle) and (middle - at).length() <= 3
      @ledger.hidden[crevice] == (if is_in_patch { 0 } else { count })
    }
}

// Empties the crevices round this place, and returns how many shrimp they had. One that's fleeing
// is left alone, since it has to be eaten or reach another hiding place.
pub fn Habitat.scoop(edit self, at: Vec2) -> Size {
  claim @is_scooped_from(old self, at)
  claim result == (old @ledger).hidden.sum() - @ledger.hidden.sum()
  claim if result == 0 { identical(self, old self) }

  before = copy @ledger.scooped
  for crevice, middle in @reef.crevices {
    is_in_reach = (middle - at).length() <= scoop_reach
    if not is_in_reach or @ledger.hidden[crevice] == 0 { continue }
    @ledger.scoop(crevice)

    // The picture goes by this news to show shrimp on their way in from the viewer's hand.
    @news.retain(event => event.what != :stocked(crevice))
  }

  @ledger.scooped - before
}

// Young shrimp drift in from the open sea. They come in slow clouds, so the good hunting moves
// about.
fn Habitat.settle_larvae(edit self, seconds: F32) {
  @larvae_due += F32(@reef.crevices.size) * seconds / settling_seconds
  while @larvae_due >= 1 {
    @larvae_due -= 1
    crevice = @dice.below(@reef.crevices.size)
    cloud =
      smoothstep(0.3, 0.7, noise(@reef.crevices[crevice] * 0.04 + vec2(F32(@time) * 0.006, 9)))
    if @ledger.hidden[crevice] < comfortable_crowd and @dice.chance(0.4 + cloud * 0.6) {
      for _ in 0..=@dice.below(3) { @ledger.settle(crevice) }
    }
  }
}

// Picks a crevice for a hunter to try, a few meters from `near`. It favors one that has been left
// alone for a while, and with a good `nose` one that smells of shrimp.
pub fn Habitat.pick_crevice(edit self, near: Vec2, nose: F32) -> CreviceId {
  var choices = @reef.crevices_within(near, 6.5)
  if choices.size < 5 { choices = @reef.nearest_crevices(near, 8) }

  var best = choices[0], best_appeal = F32.min_value()
  for crevice in choices {
    scent = F32(@ledger.hidden[crevice]).sqrt() * nose
    calm = min(F32(@time - @visited[crevice]) / 12, 1) * 2.5
    effort = (@reef.crevices[crevice] - near).length() * 0.12
    appeal = scent + calm - effort + @dice.fraction() * 1.6
    if appeal > best_appeal { (best, best_appeal) = (crevice, appeal) }
  }

  @visited[best] = @time
  best
}
