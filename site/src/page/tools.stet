// What a tap on the reef can do.
import ../life/species { Species }

pub table Tool | label: Str | species: Species? | hint: Str {
  watch        | "Watch"    | none              | "Tap an octopus to follow its party. Drag to roam, and scroll or pinch to zoom."
  shrimp       | "Shrimp"   | none              | "Tap to hide shrimp. A good nose will soon find them."
  goatfish     | "Goatfish" | :goatfish         | "Tap to add goatfish, careful scouts that are seldom wrong."
  wrasse       | "Wrasse"   | :wrasse           | "Tap to add wrasses, quick scouts that signal at almost anything."
  grouper      | "Grouper"  | :grouper          | "Tap to add groupers, which block the shrimp's exits."
  sergeant     | "Sergeant" | :sergeant         | "Tap to add sergeant majors, which only wait for scraps."
  net          | "Net"      | none              | "Tap to net the fish nearby. The logbook puts them back."
  scoop        | "Scoop"    | none              | "Tap to scoop away the shrimp that are hiding nearby."
}
