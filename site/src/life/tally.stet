// What the news and the ledger say that a fish has done in one octopus's party. Only claims use
// this, to tie each octopus's memory, and the logbook, to what happened.
import ../rules/ledger { Ledger, OctopusId }
import ../rules/memory { FishId }
import ./habitat { Event, Habitat, Happening }
import ./octopus { Octopus }

type Deed = led | helped | took | was_punched

// How many times one happening counts as this deed.
spec fn weight(what: Happening, host: OctopusId, fish: FishId, deed: Deed) -> Int {
  match (what, deed) {
    (:pounced(by, some(who), _, _), :led) if by == host and who == fish => 1
    (:pounced(by, _, flushed, finders), :helped) if by == host and finders.has(fish) => flushed
    (:blocked(by, who), :helped) if by == host and who == fish => 1
    (:eaten(_, :fish(who), by), :took) if by == host and who == fish => 1
    (:punched(by, who), :was_punched) if by == host and who == fish => 1
    else => 0
  }
}

spec fn added(old_news: [Event], news: [Event], host: OctopusId, fish: FishId, deed: Deed) -> Int {
  news.sum(event => weight(event.what, host, fish, deed))
    - old_news.sum(event => weight(event.what, host, fish, deed))
}

pub spec fn has_no_new_deeds(old_news: [Event], news: [Event]) -> Bool {
  every host: OctopusId {
    every fish: FishId {
      every deed: Deed { added(old_news, news, host, fish, deed) == 0 }
    }
  }
}

// Whether each count in the octopus's memory has grown by just what has been added to the news, and
// a record has changed only if its fish has led a pounce.
pub spec fn has_kept_up(was: Octopus, now: Octopus, old_news: [Event], news: [Event]) -> Bool {
  now.id == was.id and every fish: FishId {
    (before, after) = (was.memory.of(fish), now.memory.of(fish))
    after.helped - before.helped == added(old_news, news, was.id, fish, :helped)
      and after.taken - before.taken == added(old_news, news, was.id, fish, :took)
      and after.punches - before.punches == added(old_news, news, was.id, fish, :was_punched)
      and Int(after.record != before.record) <= added(old_news, news, was.id, fish, :led)
  }
}

// Whether the octopus has noted just the meals that the ledger has given to fish.
pub spec fn has_noted_meals(was: Octopus, now: Octopus, old_books: Ledger, books: Ledger) -> Bool {
  every fish: FishId {
    now.memory.of(fish).taken - was.memory.of(fish).taken
      == books.meals_of(:fish(fish)) - old_books.meals_of(:fish(fish))
  }
}

pub spec fn meals_in(news: [Event]) -> Int { news.count(event => event.what is :eaten(_, _, _)) }
pub spec fn escapes_in(news: [Event]) -> Int { news.count(event => event.what is :escaped(_)) }
pub spec fn punches_in(news: [Event]) -> Int { news.count(event => event.what is :punched(_, _)) }

// Whether the news has told once of each new meal and escape in the ledger, and of this many
// punches.
pub spec fn has_told_all(was: Habitat, now: Habitat, punches: Int) -> Bool {
  meals_in(now.news) - meals_in(was.news) == now.ledger.eaten - was.ledger.eaten
    and escapes_in(now.news) - escapes_in(was.news) == now.ledger.escaped - was.ledger.escaped
    and punches_in(now.news) - punches_in(was.news) == punches
}
