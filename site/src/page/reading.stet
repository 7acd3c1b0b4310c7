// The logbook, as the viewer has it open.
import ../life/world { World }
import ./findings { Findings }

// There are none while it's shut.
pub var findings: Findings? = none

// The span of an older mark that the viewer has picked.
var picked: Size? = none

// Picking the newest mark goes back to following whichever is newest.
pub fn pick(world: World, mark: Size?) {
  @picked = if mark == world.logbook.marks().last() { none } else { mark }
}

pub fn toggle(world: World) {
  @findings = if @findings is none { Findings.of(world, @picked) } else { none }
}

pub fn refresh(world: World) {
  if @findings is not none { @findings = Findings.of(world, @picked) }
}
