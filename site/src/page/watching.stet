// The party that the viewer is watching, and all that the page shows about it.
import ../life/world { World }
import ../rules/ledger { OctopusId }
import ./camera { Camera }
import ./lens
import ./report { PartyReport, diary_line }
import ./tags { Tag }

const diary_lines = 3

pub var watched: OctopusId = 0
pub var party_report: PartyReport? = none
pub var name_tags: List<Tag> = []

// The newest line comes first.
pub var diary: List<Text> = []

pub fn begin(world: World) {
  @diary = []
  watch(world, world.liveliest_party())
  lens.jump_to(world.parties[@watched].octopus.body.at)
}

pub fn watch(world: World, id: OctopusId) {
  if id != @watched { @diary = [] }
  @watched = id
  lens.follow_party()
  refresh_report(world)
}

pub fn refresh_report(world: World) { @party_report = PartyReport.of(world.parties[@watched]) }

// Call this once after each step.
pub fn write_diary(world: World) {
  for event in world.habitat.news {
    if event.time != world.habitat.time { continue }
    line = diary_line(event.what, world.parties[@watched]) else continue
    @diary.insert(0, line)
    @diary.truncate(diary_lines)
  }
}

pub fn place_tags(world: World, camera: Camera) {
  @name_tags = tags.place(world.parties[@watched], camera, @name_tags)
}
