// Every animal has a name, which is worked out from its id.
import ../rules/ledger { OctopusId }
import ../rules/memory { FishId }

const octopus_names: [Str; _] = [
  "Inka", "Otto", "Calla", "Pablo", "Sepia", "Ozzie", "Nori", "Hachi", "Tako", "Polly", "Umbra",
  "Marlo", "Ondine", "Rufus", "Ceto", "Bruno", "Ottilie",
]

const epithets: [Str; _] = [
  "Bold", "Patient", "Sly", "Supple", "Watchful", "Nimble", "Grand", "Curious", "Stern", "Quick",
  "Shrewd", "Restless", "Elder",
]

// Some pairings of other syllables make rude words. After changing one, read all of its names.
const first_sounds: [Str; _] = [
  "Bi", "Ko", "Lu", "Mo", "Li", "Tu", "Ri", "Su", "Ta", "Zu", "Fi", "Do", "Yo", "Ve", "Wi", "Ga",
  "Ke", "Bo", "Mi", "Ru", "Sa", "To", "Za", "Pi", "Ze", "Nu", "Du", "Jo", "Fe", "Yu", "Ha", "Ki",
  "Ma", "Po", "Ro", "Si", "Te", "Vi", "Be", "Lo", "Zi",
]

const last_sounds: [Str; _] = [
  "bo", "ki", "la", "mi", "no", "pa", "ro", "shi", "to", "zzy", "ffy", "dge", "l", "ppo", "nka",
  "ggs", "lly", "mba", "sco", "ven", "na", "ri", "z", "ko", "lo", "mo", "ni", "pi", "ra", "ta",
  "vi", "zo", "bi", "do", "fi", "go", "ja", "ku", "dy", "ma", "sh", "sa", "ti", "va", "wa", "ya",
  "zi", "bu", "di",
]

// In each pair of lists the sizes have no common factor, so every pairing comes before any repeats.
pub fn of_octopus(id: OctopusId) -> Text {
  "{octopus_names[id % octopus_names.size]} the {epithets[id % epithets.size]}"
}

pub fn of_fish(id: FishId) -> Text {
  "{first_sounds[id % first_sounds.size]}{last_sounds[id % last_sounds.size]}"
}

expect Set.of(List.filled_by(220, id => of_octopus(id))).size == 220
expect Set.of(List.filled_by(2000, id => of_fish(id))).size == 2000
