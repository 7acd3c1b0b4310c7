// The logbook, as the viewer has it open.
import ../life/world { World }
import ./findings { Findings }

// There are none while it's shut.
pub var findings: Findings? = none

pub fn toggle(world: World) {
  @findings = if @findings is none { Findings.of(world) } else { none }
}

pub fn refresh(world: World) {
  if @findings is not none { @findings = Findings.of(world) }
}
