// The tools that a viewer can tap the reef with. tool_use.stet carries out each effect.
import icons
import ../life/species { Species }

pub type Effect = pick_party | hide_shrimp | release(Species) | net_fish | scoop_shrimp

// A tool's key is its place here, from 1, and style.css has a color for `.ink-` and its name.
pub table Tool | label: Str | effect: Effect      | icon: icons.Drawing | hint: Str {
  watch        | "Watch"    | :pick_party         | icons.eye           | "Tap an octopus to follow its party. Drag to roam, and scroll or pinch to zoom."
  shrimp       | "Shrimp"   | :hide_shrimp        | icons.shrimp        | "Tap to hide shrimp. A good nose will soon find them."
  goatfish     | "Goatfish" | :release(:goatfish) | icons.fish          | "Tap to add goatfish, careful scouts that are seldom wrong."
  wrasse       | "Wrasse"   | :release(:wrasse)   | icons.fish          | "Tap to add wrasses, quick scouts that signal at almost anything."
  grouper      | "Grouper"  | :release(:grouper)  | icons.fish          | "Tap to add groupers, which block the shrimp's exits."
  sergeant     | "Sergeant" | :release(:sergeant) | icons.fish          | "Tap to add sergeant majors, which only wait for scraps."
  net          | "Net"      | :net_fish           | icons.circle_dashed | "Tap to net the fish nearby. The logbook puts them back."
  scoop        | "Scoop"    | :scoop_shrimp       | icons.shovel        | "Tap to scoop away the shrimp that are hiding nearby."
}
