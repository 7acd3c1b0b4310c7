// What the page says about a party. It's worked out here, so that the views only have to show it.
import fields
import ../life/fish { Fish }
import ../life/habitat { Happening }
import ../life/party { Party }
import ../life/species { Species }
import ../life/track { Leader, Track }
import ../rules/memory { FishId }
import ./names

// Only a scout has a `record`.
pub data Companion {
  name: Text,
  species: Species,
  doing: Text,
  record: Int?,
  helped: Int,
  taken: Int,
  is_leader: Bool,
  is_freeloader: Bool,
}

pub Companion is fields.Fields

// How much of a party's track one animal led. The octopus has no `species`.
pub data Share { key name: Text, species: Species?, percent: Int }

pub data PartyReport { name: Text, doing: Text, shares: List<Share>, companions: List<Companion> }

pub fn PartyReport.of(party: Party) -> PartyReport {
  PartyReport {
    name: names.of_octopus(party.octopus.id),
    doing: describe_octopus(party),
    shares: shares_of(party.track),
    companions: party.companions.map(fish => describe_companion(fish, party)),
  }
}

fn describe_octopus(party: Party) -> Text {
  if party.temper.swing is some(swing) { return "Swinging at {names.of_fish(swing.fish)}!" }
  leader = party.octopus.leader.map(one => "{names.of_fish(one.fish)} the {one.species.name}")
  match (party.octopus.activity, leader) {
    (:resting, _) => if party.companions.is_empty() { "Resting" } else { "Waiting for a signal" }
    (:traveling(_), some(name)) => "Following {name}"
    (:traveling(_), none) => "Going its own way"
    (:pouncing(_), _) => "Pouncing!"
  }
}

fn describe_companion(fish: Fish, party: Party) -> Companion {
  known = party.octopus.memory.of(fish.id)
  is_leader = party.octopus.leader?.fish == fish.id
  doing = match fish.errand {
    :idle => if known.is_freeloader() { "freeloading" } else { "waiting" }
    :searching(_) | :sniffing(_) => "scouting"
    :signaling(_) => if is_leader { "leading" } else { "signaling" }
    :guarding(_, _) => "blocking"
  }

  Companion {
    name: names.of_fish(fish.id),
    species: fish.species,
    doing,
    record: if fish.species.role is :scout(_, _) { known.record } else { none },
    helped: known.helped,
    taken: known.taken,
    is_leader,
    is_freeloader: known.is_freeloader(),
  }
}

// The largest share comes first. Each is rounded by itself, so they may not add up to just 100.
fn shares_of(track: Track) -> List<Share> {
  var strides = Map<Leader?, Int>()
  for print in track.prints { strides.get_or_insert(print.leader, 0) += 1 }

  shares = strides.map((leader, count) => Share {
    name: if leader is some(one) { names.of_fish(one.fish) } else { "The octopus" },
    species: leader?.species,
    percent: (count * 200 + track.prints.size) / (track.prints.size * 2),
  })

  shares.sorted_by(share => -share.percent)
}

// A line for the diary of the party that's being watched, if this is worth one.
pub fn diary_line(what: Happening, party: Party) -> Text? {
  match what {
    :pounced(host, leader, flushed, finders) if host == party.octopus.id => {
      outcome = if flushed == 0 {
        "nothing there."
      } else {
        "{flushed} shrimp flushed.{shared_with(finders.keys().filter(fish => fish != leader))}"
      }

      fish = leader else return "Tried a crevice alone: {outcome}"
      "{names.of_fish(fish)} was {if flushed == 0 { "wrong" } else { "right" }}: {outcome}"
    }
    :punched(host, fish) if host == party.octopus.id => {
      known = party.octopus.memory.of(fish)
      "Punched {names.of_fish(fish)}, who took {known.taken} and helped find {known.helped}."
    }
    else => none
  }
}

// How the diary's line goes on, when these fish share the credit.
fn shared_with(others: [FishId]) -> Text {
  match others {
    [] => ""
    [fish] => " {names.of_fish(fish)} signaled there too."
    else => " {others.size} others signaled there too."
  }
}
