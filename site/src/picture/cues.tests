import ../life/reef { Reef, full_radius }

// A window of the usual size, at the scale that a party is watched at.
fn view_of(center: Vec2) -> Camera2d {
  Camera2d { top_left: center - vec2(11, 7), size: vec2(22, 14) }
}

test "a signal ripples even when its octopus is far out of view" {
  world = World.opening()
  var far_signals = 0
  for party in world.parties {
    for fish in party.companions {
      at = world.habitat.reef.crevices[fish.signal() else continue]
      away = at - party.octopus.body.at
      if away.y.abs() < 13.5 { continue }
      far_signals += 1
      view = view_of(at + vec2(0, if away.y > 0 { 6 } else { -6 }))
      expect in_view(world, view).any(cue => cue.kind is :signal and cue.at == at)
    }
  }

  expect far_signals > 0
}
