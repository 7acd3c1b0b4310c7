import ../life/reef { full_radius }
import ../life/world { longest_step }
import ./daylight { Daylight }
import ./tracks

// A window of the usual size, at the scale that a party is watched at.
fn view_of(center: Vec2) -> Camera2d {
  Camera2d { top_left: center - vec2(11, 7), size: vec2(22, 14) }
}

test "a signal ripples even when its octopus is far out of view" {
  var world = World.opening(), far_signals = 0
  for _ in 0..30 {
    far_signals += check_far_signals(world)
    for _ in 0..20 { world.step(longest_step) }
  }

  expect far_signals > 0
}

// Returns how many it has checked.
fn check_far_signals(world: World) -> Int {
  var far_signals = 0
  for party in world.parties {
    for fish in party.companions {
      at = world.habitat.reef.crevices[fish.signal() else continue]
      away = at - party.octopus.body.at
      if away.y.abs() < 13.5 { continue }
      far_signals += 1
      view = view_of(at + vec2(0, if away.y > 0 { 6 } else { -6 }))
      expect in_view(world, view).any(cue => cue.kind is :signal and cue.at == at)
    }
  }

  far_signals
}

// A dotted line runs along its span, and every other cue is round.
fn reaches_into(cue: Cue, view: Camera2d) -> Bool {
  if cue.kind is not :tether { return is_in_view(view, cue.at, cue.span.length()) }
  List.filled_by(21, k => cue.at + cue.span * (F32(k) / 10 - 1)).any(at => is_in_view(view, at, 0))
}

test "wherever the window is, it leaves out no cue or stretch of track that reaches into it" {
  set_time_limit(2m)
  var world = World.opening()
  for _ in 0..each(0, 600) { world.step(longest_step) }
  water = Water { time: 0, pixel: 0.02, remoteness: 0, light: Daylight.at(0) }
  everything = Camera2d { top_left: full_radius * -2, size: full_radius * 4 }
  (all_cues, all_stretches) =
    (in_view(world, everything), tracks.in_view(world, 0, everything, water))
  expect all_cues.size > 300 and all_stretches.size > 3000

  for place in 0..500 {
    view = view_of(full_radius * vec2(F32(place % 25) / 12 - 1, F32(place / 25) / 9.5 - 1))
    (cues, stretches) = (in_view(world, view), tracks.in_view(world, 0, view, water))
    expect all_cues.filter(cue => reaches_into(cue, view) and not cues.has(cue)) == []
    expect all_stretches.all(one => not is_in_view(view, one.from, 0.5) or stretches.has(one))
  }
}
