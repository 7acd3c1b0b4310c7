// The net, the scoop and the logbook, as a viewer uses them.
import shading { Vec2, vec2 }
import test_tabs { BrowserTab, TestColor, css, wait }
import ./browsing {
  ShrimpCounts, bucket_buttons, contains, hurry, marks, messages, paused_reef, press_at,
  press_button, press_in_logbook, press_keys, shrimp_counts,
}
import ./life/logbook { Line, Span }
import ./life/species { Species }
import ./life/world { World }
import ./page/names
import ./spotting { is_shrimp_pink, looks_like, quiet_crevice, round_about }
import ./viewer { Viewer }

with test_tabs

fn has_fish(tab: BrowserTab, count: Int) -> Bool {
  tab.has_text(css(".population"), "· {count.with_commas()} fish ·")
}

// ## The net

fn is_net_green(color: TestColor) -> Bool {
  160 < color.r < 200 and color.g > 240 and 130 < color.b < 170
}

// A row of places just inside the net's reach, and a row just outside it.
fn either_side_of_reach(tap: Vec2) -> List<Vec2> {
  round_about(tap, 2.95, 8) + round_about(tap, 3.1, 8)
}

test "the net shows its reach, counts its catch and takes it out of the picture, in a pause" {
  set_time_limit(16m)
  var viewer = Viewer(is_paused: true)
  tab = viewer.tab
  fish = viewer.world.parties
      .flat_map(party => party.companions)
      .filter(one => one.species is :goatfish and one.errand is :searching(_))
      .min_by(one => one.body.distance_to(viewer.camera.center))
    else panic("some are scouting")
  spine = spotting.line(fish.body.at, fish.body.facing * 0.03)
  viewer.pan_to(fish.body.at + vec2(1, 0))
  expect viewer.colors_at(spine).any(color => looks_like(:goatfish, color))

  tab.press("7")
  tap = viewer.tap()
  caught = viewer.world.net(:around(tap))
  colors = viewer.colors_at(either_side_of_reach(tap) + spine)
  expect colors[..8].all(is_net_green) and not colors[8..16].any(is_net_green)
  expect not colors[16..].any(color => looks_like(:goatfish, color))
  expect messages(tab) == ["The net caught {caught} fish."]

  // The ring and the message go, though the reef's own clock has stopped.
  tab.hover("Pause")
  wait(4s)
  expect not viewer.colors_at(either_side_of_reach(tap)).any(is_net_green)
  expect has_fish(tab, 792 - caught)

  _ = viewer.tap()
  wait(300ms)
  expect messages(tab) == ["The net caught no fish."] and has_fish(tab, 792 - caught)
}

test "a faint ring follows the mouse while the net or the scoop is the tool" {
  set_time_limit(16m)
  var viewer = Viewer(is_paused: true)
  places = either_side_of_reach(viewer.camera.place_under(vec2(300, 320)))
  viewer.tab.point_at(css("canvas"), 300, 320)
  without = viewer.colors_at(places)
  viewer.tab.press(each("7", "8"))
  for index, color in viewer.colors_at(places) { expect (color != without[index]) == (index < 8) }
}

// An octopus on its way to one signal, and the place where a net would catch just its leader.
data Choice { host: Int, tap: Vec2, next: Text }

fn choice_in(world: World) -> Choice? {
  for party in world.parties {
    scouts = party.companions.filter(fish => fish.signal() is not none)
    if scouts.size != 2 or party.octopus.activity is not :traveling(_) { continue }
    (leader, other) = if scouts[0].id == party.octopus.leader?.fish {
      (scouts[0], scouts[1])
    } else {
      (scouts[1], scouts[0])
    }

    is_apart = leader.body.distance_to(other.body.at) > 5 and party.temper.swing is none
    if is_apart and leader.body.at.length() < 40 {
      next = "{names.of_fish(other.id)} the {other.species.name}"
      return Choice { host: party.octopus.id, tap: leader.body.at, next }
    }
  }

  none
}

test "when a leader is netted in a pause, the panel shows whom its octopus has turned to" {
  set_time_limit(16m)
  var viewer = Viewer(is_paused: true)
  choice = choice_in(viewer.world) else panic("the opening reef has such a party")
  viewer.pan_to(copy viewer.world.parties[choice.host].octopus.body.at)
  _ = viewer.tap()
  wait(100ms)
  shares = viewer.tab.texts(css(".shares li"))
  expect viewer.tab.texts(css(".doing")) != ["Following {choice.next}"]

  viewer.pan_to(choice.tap)
  viewer.tab.click("Net")
  _ = viewer.tap()
  wait(300ms)
  expect viewer.tab.texts(css(".doing")) == ["Following {choice.next}"]
  expect viewer.tab.texts(css(".shares li")) == shares
}

// ## The scoop

fn is_scoop_orange(color: TestColor) -> Bool {
  color.r > 240 and 130 < color.g < 170 and color.b < 80
}

// Whether any shrimp is drawn this far from each of these places.
fn shows_shrimp(edit viewer: Viewer, places: [Vec2], radius: F32) -> List<Bool> {
  spots = places.flat_map(at => round_about(at, radius))
  colors = viewer.colors_at(spots)
  List.filled_by(places.size, index => colors[index * 24..][..24].any(is_shrimp_pink))
}

// The crevices that have shrimp, and are between these distances from a place.
fn stocked_between(world: World, at: Vec2, near: F32, far: F32) -> List<Vec2> {
  reef = world.habitat.reef
  reef.crevices_within(at, far)
    .filter(crevice => world.habitat.ledger.hidden[crevice] > 0)
    .map(crevice => reef.crevices[crevice])
    .filter(middle => (middle - at).length() >= near)
}

fn pan_to_quiet_crevice(edit viewer: Viewer, is_wanted: fn(Vec2) -> Bool) {
  middles = viewer.world.habitat.reef.crevices
  at = quiet_crevice(viewer.world, crevice => is_wanted(middles[crevice]))
  viewer.pan_to(at else panic("the opening reef has such a crevice"))
}

test "the scoop shows its reach, counts what it takes and empties those crevices, in a pause" {
  set_time_limit(16m)
  var viewer = Viewer(is_paused: true)
  (tab, world) = (viewer.tab, copy viewer.world)
  pan_to_quiet_crevice(
    edit viewer,
    at => stocked_between(world, at, 0, 2.5).size >= 2
      and stocked_between(world, at, 3.5, 4).size > 0,
  )
  inside = stocked_between(world, viewer.camera.center, 0, 2.5)[..2].list()
  crevices = inside + [stocked_between(world, viewer.camera.center, 3.3, 4.2)[0]]
  expect shows_shrimp(edit viewer, crevices, 0.14) == [true, true, true]
  before = shrimp_counts(tab)

  tab.press("8")
  tap = viewer.tap()
  count = world.habitat.reef.crevices_within(tap, 3).sum(one => world.habitat.ledger.hidden[one])
  colors = viewer.colors_at(either_side_of_reach(tap))
  expect colors[..8].all(is_scoop_orange) and not colors[8..].any(is_scoop_orange)
  expect shows_shrimp(edit viewer, crevices, 0.14) == [false, false, true]
  expect messages(tab) == ["Scooped up {count} shrimp."] and has_fish(tab, 792)
  expect shrimp_counts(tab) == ShrimpCounts { ..before, hiding: before.hiding - count }

  // The ring and the message go, though the reef's own clock has stopped.
  tab.hover("Pause")
  wait(4s)
  expect not viewer.colors_at(either_side_of_reach(tap)).any(is_scoop_orange)

  _ = viewer.tap()
  press_button(tab, "Logbook")
  expect messages(tab) == ["Scooped up no shrimp."]
  expect marks(tab) == ["0:20 Scooped up {count} shrimp."]
}

test "shrimp that are hidden and scooped in one pause leave the picture, and share a mark" {
  set_time_limit(16m)
  var viewer = Viewer(is_paused: true)
  (tab, world) = (viewer.tab, copy viewer.world)
  pan_to_quiet_crevice(
    edit viewer,
    at => world.habitat.reef.crevices_within(at, 2.5).size >= 3
      and stocked_between(world, at, 0, 3.5).is_empty(),
  )
  before = shrimp_counts(tab)

  // In a pause they're drawn both in the crevices and where they were let go, round the tap.
  tab.click("Shrimp")
  tap = viewer.tap()
  crevices =
    world.habitat.reef.nearest_crevices(tap, 3).map(one => world.habitat.reef.crevices[one])
  expect shows_shrimp(edit viewer, crevices, 0.14) + shows_shrimp(edit viewer, [tap], 0.5)
    == List.filled(4, true)

  tab.click("Scoop")
  _ = viewer.tap()
  expect shows_shrimp(edit viewer, crevices, 0.14) + shows_shrimp(edit viewer, [tap], 0.5)
    == List.filled(4, false)
  expect messages(tab) == ["Scooped up 12 shrimp."]
  press_button(tab, "Logbook")
  press_button(tab, "Put back: Goatfish")
  expect marks(tab) == ["0:20 Hid 12 shrimp. Scooped up 12 shrimp."]
    and shrimp_counts(tab) == before
}

// ## The logbook

// The cells of one of the table's rows, without its buttons.
fn row(tab: BrowserTab, number: Int) -> List<Text> {
  tab.texts(css(".figures tbody tr:nth-child({number}) td:not(:last-child)"))
}

test "the logbook opens and shuts, and already has the reef's first twenty seconds" {
  set_time_limit(16m)
  viewer = Viewer(is_paused: true)
  (tab, spans) = (viewer.tab, viewer.world.logbook.finished)
  expect tab.count(css(".logbook")) == 0
  press_button(tab, "Logbook")
  expect tab.attribute("Logbook", "aria-pressed") == "true"
  expect tab.texts(css(".period"))[0] == "Per minute, over 0:00–0:20"
  expect tab.texts(css(".figures th:not(:last-child)"))
    == ["Animal", "On reef", "In bucket", "Ate", "Led", "Helped", "Punched"]
  expect row(tab, 1) == ["Octopuses", "", ""] + tripled(spans, [:ate(none), :led(none)]) + ["", ""]
  crowds = [["Goatfish", "229"], ["Wrasses", "229"], ["Groupers", "146"], ["Sergeants", "188"]]
  for index, kind in Species.all {
    figures = tripled(spans, [:ate(kind), :led(kind), :helped(kind), :punched(kind)])
    expect row(tab, index + 2) == [crowds[index][0], crowds[index][1], "0"] + figures
  }

  expect tab.texts(css(".got-away .now")) == tripled(spans, [:got_away])

  for count in [0, 1] {
    press_keys(tab, ["l"])
    expect tab.count(css(".logbook")) == count
  }

  press_button(tab, "Shut the logbook")
  expect tab.count(css(".logbook")) == 0
}

// What two spans come to in a minute.
fn tripled(spans: [Span], lines: [Line]) -> List<Text> {
  lines.map(line => ((spans[0].count(line) + spans[1].count(line)) * 3).with_commas())
}

test "the sergeants can be taken out and put back in a pause, and the changes share a mark" {
  set_time_limit(16m)
  tab = paused_reef(800, 600)
  press_button(tab, "Logbook")
  press_button(tab, "Put back: Sergeants")
  expect has_fish(tab, 792) and marks(tab).is_empty() and tab.count(css(".before")) == 0
  press_button(tab, "Take all out: Sergeants")
  expect marks(tab) == ["0:20 Netted 188 sergeants."]
  expect has_fish(tab, 604) and row(tab, 5)[..3] == ["Sergeants", "0", "188"]
  press_button(tab, "Put back: Goatfish")
  expect has_fish(tab, 604)
  press_button(tab, "Put back: Sergeants")
  expect has_fish(tab, 792) and row(tab, 5)[..3] == ["Sergeants", "188", "0"]
  expect marks(tab) == ["0:20 Netted 188 sergeants. Put back 188 sergeants."]
}

test "the bucket counts toward the limit, and a fresh start empties it and the logbook" {
  set_time_limit(16m)
  tab = paused_reef(800, 600)
  press_button(tab, "Logbook")
  tab.press("3")
  for _ in 0..402 { tab.press("t") }
  press_button(tab, "Take all out: Sergeants")
  expect has_fish(tab, 1810) and messages(tab).is_empty()
  press_keys(tab, ["t"])
  expect has_fish(tab, 1810)
  expect messages(tab)
    == ["The reef has no room for more fish. Any in the bucket count toward its 2,000."]
  press_button(tab, "Put back: Sergeants")
  expect has_fish(tab, 1998)

  press_button(tab, "Take all out: Wrasses")
  tab.click("Field guide")
  press_button(tab, "Start again")
  expect has_fish(tab, 792) and row(tab, 3) == ["Wrasses", "229", "0", "–", "–", "–", "–"]
  expect marks(tab).is_empty()
  tab.click("Faster")
  wait(3s)
  expect tab.texts(css(".now")) == List.filled(19, "–")
  wait(700ms)
  expect not tab.texts(css(".now")).has("–")
}

test "a fresh start keeps the pause, the open logbook and the tool, but goes back to one party" {
  set_time_limit(16m)
  tab = paused_reef(800, 600)
  press_keys(tab, ["l", "8", "w"])
  wait(2s)
  expect tab.attribute("Whole reef", "aria-pressed") == "true"
  tab.click("Field guide")
  press_button(tab, "Start again")
  for button in ["Pause", "Logbook", "Scoop"] {
    expect tab.attribute(button, "aria-pressed") == "true"
  }

  expect tab.attribute("Whole reef", "aria-pressed") == "false"
  expect tab.texts(css(".period")) == ["Per minute, once ten seconds have passed"]
  expect tab.texts(css(".population")) == ["209 octopuses · 792 fish · 0 punches"]
}

// Each figure as it stands, written as it should be once it's from before a mark.
fn as_was(tab: BrowserTab) -> List<Text> { tab.texts(css(".now")).map(figure => "was {figure}") }

fn befores(tab: BrowserTab) -> List<Text> { tab.texts(css(".now + .before")) }

test "the figures are compared with the newest mark, or with one that the viewer picks" {
  set_time_limit(16m)
  tab = paused_reef(800, 600)
  press_button(tab, "Logbook")
  first = as_was(tab)
  for key in ["2", "t", "t"] { tab.press(key) }
  hurry(tab, 12)
  second = as_was(tab)
  expect befores(tab) == first and second != first

  press_keys(tab, ["4", "t"])
  expect marks(tab) == ["0:30 Added 3 wrasses.", "0:20 Hid 24 shrimp."] and befores(tab) == second
  expect tab.texts(css(".period.before")) == ["“was” is from before the mark, over 0:00–0:30"]

  // A pick by keyboard holds when there's a new mark.
  tab.focus(css(".marks button:last-child"))
  tab.press("enter")
  hurry(tab, 10)
  press_keys(tab, ["t"])
  expect marks(tab).size == 3 and befores(tab) == first
  expect tab.attribute(css(".marks button:last-child"), "aria-pressed") == "true"

  press_button(tab, css(".marks button:nth-child(2)"))
  expect befores(tab) == second
}

test "picking the newest mark goes back to comparing with whichever is newest" {
  set_time_limit(16m)
  tab = paused_reef(800, 600)
  press_keys(tab, ["l", "2", "t"])
  hurry(tab, 12)
  press_keys(tab, ["t"])
  press_button(tab, css(".marks button:last-child"))
  expect compared_mark(tab) == ["0:20"]
  press_button(tab, css(".marks button:first-child"))
  expect compared_mark(tab) == ["0:30"]

  hurry(tab, 10)
  press_keys(tab, ["t"])
  expect marks(tab) == ["0:40 Hid 12 shrimp.", "0:30 Hid 12 shrimp.", "0:20 Hid 12 shrimp."]
  expect compared_mark(tab) == ["0:40"]
  expect tab.texts(css(".period.before")) == ["“was” is from before the mark, over 0:00–0:40"]
}

fn compared_mark(tab: BrowserTab) -> List<Text> { tab.texts(css(".marks [aria-pressed='true'] b")) }

test "a double click on the sergeants' Take all out nets only them, and no mark moves a button" {
  set_time_limit(16m)
  tab = paused_reef(1280, 750)
  press_keys(tab, ["l"])
  buttons = bucket_buttons(tab)
  expect buttons.all(box => contains(tab.bounding_box(css(".pages")), box))
  for _ in 0..2 { press_in_logbook(tab, buttons[6]) }
  expect tab.texts(css(".figures td:nth-child(3)")) == ["", "0", "0", "0", "188"]
  expect bucket_buttons(tab) == buttons
  expect contains(tab.bounding_box(css(".pages")), tab.bounding_box(css(".marks button")))

  hurry(tab, 12)
  press_in_logbook(tab, buttons[7])
  expect marks(tab) == ["0:30 Put back 188 sergeants.", "0:20 Netted 188 sergeants."]
  expect bucket_buttons(tab) == buttons
}

// ## The chart

// The corners of one of the chart's lines, in the drawing's units.
fn corners(tab: BrowserTab, ink: Str) -> List<(F64, F64)> {
  points = tab.attribute(css(".chart .ink-{ink}"), "points") else panic("it has such a line")
  pairs = points.words()
    .list()
    .map(point => point.split(',').list().map(part => part.to_float() else panic("it's a number")))
  pairs[1..].map(pair => (pair[0], pair[1]))
}

test "the chart has each finished span's meals and escapes, and a tap on it picks a mark" {
  set_time_limit(16m)
  viewer = Viewer(is_paused: true)
  (tab, spans) = (viewer.tab, viewer.world.logbook.finished)
  press_button(tab, "Logbook")
  expect tab.texts(css(".key li"))
    == ["Octopuses ate", "Goatfish ate", "Wrasses ate", "Groupers ate", "Sergeants ate", "Got away"]
  expect tab.texts(css(".chart .axis")) == ["Shrimp per 10 s", "Reef time (minutes:seconds)"]
  expect tab.texts(css(".chart .counts text")) == ["0", "80", "160"]
  expect tab.texts(css(".chart .times text")) == ["0:00", "0:30", "1:00", "1:30", "2:00"]

  // A span is 24 wide, from 40, and 160 shrimp are 82 high, from 94.
  lines: List<(Text, Line)> = [("octopus", :ate(none)), ("shrimp", :got_away)]
  for (ink, line) in lines + Species.all.map(kind => ("{kind.name}", Line.ate(kind))) {
    drawn = corners(tab, ink)
    expect drawn.map(corner => corner.0) == [52.0, 76.0]
    expect drawn.map(corner => ((94 - corner.1) * 160 / 82).round())
      == spans.map(span => F64(span.count(line)))
  }

  first = as_was(tab)
  press_button(tab, "Take all out: Sergeants")
  expect tab.count(css(".flag")) == 1
  hurry(tab, 22)
  expect corners(tab, "sergeant")[3..] == [(124.0, 94.0)]
  press_button(tab, "Put back: Sergeants")
  expect tab.count(css(".flag")) == 2 and befores(tab) != first

  press_at(tab, css(".chart"), tab.bounding_box(css(".chart")).width * 0.3, 40)
  wait(100ms)
  expect befores(tab) == first
  expect tab.attribute(css(".flag.compared"), "data-tip") == "Netted 188 sergeants."
}
