import shading { Vec2, direction, vec2 }
import test_tabs { BrowserTab, TestColor, css, open_tab, wait }
import ./browsing { open_reef, press_at, shrimp_counts }
import ./life/fish { Fish }
import ./life/habitat { Event }
import ./life/octopus { Octopus }
import ./life/party { Party }
import ./life/reef { rockiness }
import ./life/species { Species }
import ./life/track { Footprint }
import ./life/world { World }
import ./page/names
import ./picture/coral
import ./rules/ledger { OctopusId }
import ./rules/memory { FishId }
import ./spotting { is_shrimp_pink, line, looks_like, quiet_crevice, round_about }
import ./viewer { Viewer }

with test_tabs

test "a browser with no GPU is told so" {
  tab = open_tab("/")
  expect tab.is_visible("This reef needs a browser that has WebGPU.")
}

// ## Finding things to look at

// The nearest party to the middle of the reef that will do, which saves a long drag.
fn party_where(world: World, is_wanted: fn(Party) -> Bool) -> Party? {
  world.parties
    .filter(party => party.octopus.body.at.length() < 40 and is_wanted(party))
    .min_by(party => party.octopus.body.at.length())
}

fn fish_where(world: World, is_wanted: fn(Fish) -> Bool) -> Fish? {
  party_where(world, party => party.companions.any(is_wanted))?.companions.first_where(is_wanted)
}

fn crevice_holding(shrimp: Int, world: World) -> Vec2? {
  quiet_crevice(world, crevice => world.habitat.ledger.hidden[crevice] == shrimp)
}

fn on_mantle(one: Octopus) -> List<Vec2> {
  line(one.body.at + one.body.facing * 0.3, one.body.facing * 0.06)
}

// ## The picture

test "the sand is turquoise, and corals stand on the rock" {
  set_time_limit(16m)
  var viewer = Viewer()
  reef = copy viewer.world.habitat.reef
  open_sand = round_about(Vec2.zero(), 20, 200).min_by(at => rockiness(reef.radius, at))
    else panic("there are 200")
  expect viewer.look_at(round_about(open_sand, 1))
      .count(sand => sand.g > sand.r + 30 and sand.b > 110)
    > 16

  // Small corals grow over large ones, so this takes an orange plate that stands by itself.
  colonies = coral.plant(reef).filter(one => (one.at - open_sand).length() < 40)
  colony = colonies.first_where(
    one => one.kind is :plate
      and one.color.r > one.color.b * 3
      and one.color.r > one.color.g * 2
      and colonies.count(other => (other.at - one.at).length() < other.radius + 0.3) == 1
  ) else panic("the reef has such a coral")
  expect viewer.look_at(round_about(colony.at, colony.radius * 0.5))
      .count(color => color.r > 90 and color.r > color.b)
    > 8
}

test "an octopus is sandy orange at rest, and flushes scarlet as it pounces" {
  set_time_limit(16m)
  var viewer = Viewer()
  calm = viewer.wait_for(
    world => party_where(world, party => party.octopus.activity is :resting)
  ).octopus
  expect viewer.look_at(on_mantle(calm))
      .count(skin => skin.r > 200 and skin.g > 120 and skin.b < skin.g)
    >= 4

  pouncing =
    viewer.wait_for(world => party_where(world, party => party.octopus.spread() == 1)).octopus
  expect viewer.look_at(on_mantle(pouncing)).count(skin => skin.r > 200 and skin.g < 120) >= 4

  // Close in, its web makes a whole ring. Farther out there are only its arms, with water between.
  (web, arms) = (round_about(pouncing.body.at, 0.6), round_about(pouncing.body.at, 0.99, 160))
  reds = viewer.look_at(web + arms).map(color => color.r > 150 and color.r > color.g + 50)
  expect reds[..web.size].count(is_red => is_red) >= 18
  expect 8 <= reds[web.size..].count(is_red => is_red) <= 80
}

test "each species of fish is drawn in its own color" {
  set_time_limit(16m)
  var viewer = Viewer()
  for species in Species.all {
    fish = viewer.wait_for(
      world => fish_where(world, one => one.species == species and one.body.velocity.length() < 0.5)
    )
    expect viewer.look_at(line(fish.body.at, fish.body.facing * 0.03))
      .any(color => looks_like(species, color))
  }
}

test "shrimp show in their crevice and on the run, and an empty crevice is dark" {
  set_time_limit(16m)
  var viewer = Viewer()
  for count in [0, 3] {
    crevice = viewer.wait_for(world => crevice_holding(count, world))
    colors = viewer.look_at(round_about(crevice, 0.14))
    expect colors.any(is_shrimp_pink) == (count > 0)
    if count == 0 { expect colors.all(color => color.r <= 150 and color.g < 70) }
  }

  runaway = viewer.wait_for(
    world => party_where(world, party => party.runaways.any(one => one.age > 1))?.runaways.first()
  )
  expect viewer.look_at(line(runaway.body.at, runaway.body.facing * 0.02)).any(is_shrimp_pink)
}

test "a signal ripples in its fish's color, and dots lead the octopus to it" {
  set_time_limit(16m)
  var viewer = Viewer()
  party = viewer.wait_for(
    world => party_where(
      world,
      one => one.companions.any(
        fish => fish.id == one.octopus.leader?.fish
          and fish.species is :goatfish
          and fish.clock > 0.5
          and fish.body.distance_to(one.octopus.body.at) > 5
      ),
    )
  )
  crevice = viewer.world.habitat.reef.crevices[party.octopus.target() else panic("it has a leader")]
  outward = (party.octopus.body.at - crevice).normalize_or_zero()
  ripple = viewer.look_at(
    List.filled_by(24, k => crevice + outward.perpendicular() * (0.42 + F32(k) * 0.017))
  )
  expect 0 < ripple.count(color => looks_like(:goatfish, color)) < 12

  dots = viewer.look_at(List.filled_by(20, k => crevice + outward * (2.2 + F32(k) * 0.03)))
  expect 0 < dots.count(color => looks_like(:goatfish, color)) < 12
}

test "an octopus turns dark to punch, and the blow flashes where it lands" {
  set_time_limit(16m)
  var viewer = Viewer()
  party = viewer.wait_for(
    world => party_where(
      world,
      one => one.temper.swing is some(swing) and 0.62 < swing.clock < 0.66,
    )
  )
  blow = party.temper.swing?.aim else panic("it's swinging")
  colors = viewer.look_at([blow] + on_mantle(party.octopus))
  expect colors[0].r > 240 and colors[0].g > 240
  expect colors[1..].count(skin => skin.g < 70 and skin.r > skin.g + 30 and skin.r < 170) >= 4

  // Stars circle the fish's head once it has stopped spinning.
  viewer.pass_seconds(1.2)
  victim = viewer.world.strays.first_where(stray => stray.fish.id == party.temper.swing?.fish)
    else panic("it was driven off")
  stars = viewer.look_at(round_about(victim.fish.mouth(), 0.39, 48))
  expect stars.count(color => color.r > 240 and color.g > 225 and color.b < 180) >= 4
}

// A grouper turns back the only shrimp of a pounce, and then a hunter eats it.
data Catch { host: OctopusId, block: Event, meal: Event }

fn catch_since(time: F64, world: World) -> Catch? {
  news = world.habitat.news
  for meal in news {
    :eaten(_, _, host) = meal.what else continue
    block = news.first_where(event => event.what is :blocked(by, _) and by == host) else continue
    is_lone = news.any(event => event.what is :pounced(by, _, 1, _) and by == host)
    is_apart = time < block.time < meal.time - 0.12
    if is_lone and is_apart and meal.from.length() < 60 { return Catch { host, block, meal } }
  }

  none
}

// The viewer watches the next party to make one.
fn watch_for_catch(edit viewer: Viewer) -> Catch {
  soon = viewer.world.habitat.time + 0.1
  coming = viewer.foresee(world => catch_since(soon, world))
  viewer.watch(coming.host)
  coming
}

// Seven places on the way out from a center, in each of these directions.
fn rays(center: Vec2, from: F32, to: F32, directions: [Vec2]) -> List<Vec2> {
  directions.flat_map(way => line(center + way * from, way * ((to - from) / 6)))
}

fn rays_with(colors: [TestColor], is_wanted: fn(TestColor) -> Bool) -> List<Bool> {
  colors.chunks(7).map(ray => ray.any(is_wanted))
}

fn is_arc_blue(color: TestColor) -> Bool {
  110 < color.r < 180 and 195 < color.g < 235 and color.b > 230
}

fn is_spark_pale(color: TestColor) -> Bool {
  color.r > 245 and 215 < color.g < 235 and 205 < color.b < color.g
}

test "a block shows as a blue arc by the grouper's mouth, which is gone a second later" {
  set_time_limit(16m)
  var viewer = Viewer()
  block = watch_for_catch(edit viewer).block

  // The first five rays are on the shrimp's side, and the last two are square to it.
  toward = (block.from - block.to).normalize_or_zero()
  angles: [F32; 7] = [-0.4, -0.2, 0, 0.2, 0.4, -1.6, 1.6]
  places = rays(block.to, 0.35, 0.6, angles.map(angle => toward.rotate(direction(angle))))
  viewer.pass_until(block.time + 0.08)
  colors = viewer.look_at(places)
  expect rays_with(colors, is_arc_blue) == [true, true, true, true, true, false, false]

  viewer.pass_until(block.time + 1)
  expect not viewer.look_at(places + rays(block.to, 0.6, 0.85, [toward])).any(is_arc_blue)
}

test "a meal shows as pale sparks round where the shrimp was, which are gone a second later" {
  set_time_limit(16m)
  var viewer = Viewer()
  meal = watch_for_catch(edit viewer).meal

  // Each run of rays that meet a spark is one spark.
  places = rays(meal.from, 0.2, 0.47, round_about(Vec2.zero(), 1, 42))
  viewer.pass_until(meal.time + 0.1)
  is_lit = rays_with(viewer.look_at(places), is_spark_pale)
  expect List.filled_by(42, k => is_lit[k] and not is_lit[(k + 1) % 42]).count(ends => ends) == 7

  viewer.pass_until(meal.time + 1)
  expect not viewer.look_at(places).any(is_spark_pale)
}

table looks_led_by(leader: Species?, color: TestColor) -> Bool {
  some(:goatfish) | _ => color.r > 190 and color.g > 160 and color.b < 130
  some(:wrasse)   | _ => color.r > 160 and color.g < 150 and color.b > 200
  _               | _ => color.r > 190 and color.g < 130 and color.b < 130
}

test "a track has the color of the species that led it, or is red if the octopus did" {
  set_time_limit(16m)
  var viewer = Viewer()
  leaders: [Species?; 3] = [:goatfish, :wrasse, none]
  for leader in leaders {
    prints = viewer.wait_for(
      world => party_where(
        world,
        party => party.track.prints.size > 14
          and lately(party).all(print => print.leader?.species == leader),
      ).map(party => lately(party))
    )
    expect viewer.look_at(prints.map(print => print.at)).count(color => looks_led_by(leader, color))
      >= 4
  }
}

// Seven fresh footprints, from just behind the octopus's arms.
fn lately(party: Party) -> List<Footprint> {
  count = party.track.prints.size
  copy party.track.prints[count - 14..count - 7]
}

// Seven places on the way that a scouting goatfish has just come, behind its tail. They're clear of
// the other animals and their tracks.
fn behind_goatfish(world: World, party: Party) -> List<Footprint>? {
  fish = try party.companions.first_where(
    one => one.species is :goatfish and one.errand is :searching(_) and one.clock > 1.5
  )
  count = fish.wake.prints.size
  if count < 10 { return none }
  prints = copy fish.wake.prints[count - 10..count - 3]
  others = world.parties.flat_map(
    one => one.track.prints.map(print => print.at)
      + one.companions.filter(other => other.id != fish.id).map(other => other.body.at)
  )
  is_clear = prints.all(print => others.all(at => (at - print.at).length() > 1.2))
  if is_clear and world.habitat.time - prints[0].time < 2 { prints } else { none }
}

fn is_tinged_gold(color: TestColor) -> Bool {
  color.r > 160 and color.g > 140 and color.r > color.b + 25 and color.g > color.b + 15
}

test "a goatfish of the watched party leaves a fine gold trail, away from its octopus's track" {
  set_time_limit(16m)
  var viewer = Viewer()
  host = viewer.foresee(
    world => party_where(world, party => behind_goatfish(world, party) is not none)
  ).octopus.id
  viewer.watch(host)

  trail =
    viewer.wait_for(world => behind_goatfish(world, world.parties[host])).map(print => print.at)
  side = (trail[6] - trail[0]).normalize_or_zero().perpendicular() * 0.1
  colors = viewer.look_at(trail + trail.flat_map(at => [at + side, at - side]))
  expect colors[..7].count(is_tinged_gold) >= 6
  expect colors[7..].count(is_tinged_gold) <= 2
}

// ## The tools

test "a tap hides shrimp in the crevice under it, or lets fish go there" {
  set_time_limit(16m)
  var viewer = Viewer()
  crevice = viewer.wait_for(world => crevice_holding(0, world))
  viewer.pan_to(crevice)
  viewer.tab.click("Shrimp")
  viewer.world.hide_shrimp(viewer.tap())
  viewer.pass_seconds(1.5)
  expect viewer.look_at(round_about(crevice, 0.14)).any(is_shrimp_pink)

  viewer.tab.click("Goatfish")
  expect viewer.tab.has_text(css(".hint"), "careful scouts")
  place = viewer.tap()
  expect viewer.look_at(round_about(place, 0.4)).any(color => looks_like(:goatfish, color))
}

// ## Watching a party

test "a tap on an octopus shows its memory, and the camera follows it" {
  set_time_limit(16m)
  var viewer = Viewer()
  party = viewer.wait_for(
    world => party_where(
      world,
      one => one.octopus.id != world.liveliest_party()
        and one.variety() == 4
        and one.octopus.jet > 0.9,
    )
  )
  (tab, host) = (viewer.tab, party.octopus)
  viewer.pan_to(host.body.at)
  _ = viewer.tap()
  viewer.pass_seconds(0.01)

  expect tab.texts(css(".party h2")) == [names.of_octopus(host.id)]
  expect tab.texts(css(".memory b")) == party.companions.map(fish => names.of_fish(fish.id))
  known = party.companions.map(fish => host.memory.of(fish.id))
  expect tab.texts(css(".memory td:nth-child(3)")) == known.map(fish => "{fish.helped}")
  expect tab.texts(css(".memory td:nth-child(4)")) == known.map(fish => "{fish.taken}")
  for index, record in tab.texts(css(".memory td:nth-child(2)")) {
    is_scout = party.companions[index].species is :goatfish | :wrasse
    expect record == (if is_scout { "{known[index].record}" } else { "–" })
  }

  expect tab.count(css(".tags span")) == party.companions.size + 1
  expect not tab.is_visible("Follow")

  viewer.pass_seconds(12)
  expect viewer.world.parties[host.id].octopus.body.distance_to(host.body.at) > 3
  tag = tab.bounding_box(css(".tags .ink-octopus"))
  expect (tag.x + tag.width / 2 - 400).abs() < 100 and (tag.y - 370).abs() < 100
  expect tab.has_text(css(".diary"), "flushed") or tab.has_text(css(".diary"), "nothing there")

  viewer.pan_to(viewer.camera.center + vec2(2, 0))
  expect tab.is_visible("Follow")
  tab.click("Next party")
  viewer.pass_seconds(0.01)
  expect tab.texts(css(".party h2")) != [names.of_octopus(host.id)]
    and tab.count(css(".diary li")) == 0
}

test "a tap on Polly the Stern's mantle picks her, and not the party of a fish that's passing" {
  set_time_limit(16m)
  var viewer = Viewer(is_paused: true)
  polly = viewer.world.parties.first_where(
    party => names.of_octopus(party.octopus.id) == "Polly the Stern"
  ) else panic("the reef has that octopus")
  mantle = polly.octopus.body.at + polly.octopus.body.facing * 0.5
  viewer.pan_to(mantle)
  pixel = viewer.camera.pixel_of(mantle)
  press_at(viewer.tab, css("canvas"), F64(pixel.x), F64(pixel.y))
  wait(100ms)
  expect viewer.tab.texts(css(".party h2")) == ["Polly the Stern"]
}

test "in a tight party no two name tags overlap, and each is wide enough for its name" {
  set_time_limit(16m)
  tab = open_reef(800, 600)
  tab.set_frame_rate(12)
  for key in ["4", "5"] {
    tab.press(key)
    for _ in 0..12 { tab.press("t") }
  }

  for _ in 0..6 {
    wait(500ms)
    boxes = tab.bounding_boxes(css(".tags span"))
    for index, box in boxes { expect not boxes[..index].any(other => other.overlaps(box)) }
  }

  tab.press("p")
  wait(300ms)
  shown = tab.count(css(".tags span"))
  expect 3 < shown < tab.count(css(".memory b"))
  for number in 1..=shown {
    tag = css(".tags span:nth-child({number})")
    expect not tab.overflows_horizontally(tag)
  }
}

// A pounce that has flushed shrimp for two finders. `other` is the one that wasn't followed.
data SharedFind { host: OctopusId, leader: FishId, other: FishId, flushed: Int, time: F64 }

fn shared_find_since(time: F64, world: World) -> SharedFind? {
  for event in world.habitat.news {
    :pounced(host, some(leader), flushed, finders) = event.what else continue
    other = finders.keys().first_where(fish => fish != leader) else continue
    if event.time > time and flushed > 0 and finders.size == 2 and event.to.length() < 60 {
      return SharedFind { host, leader, other, flushed, time: event.time }
    }
  }

  none
}

test "when two fish find shrimp, the diary names both, and the panel has credited both" {
  set_time_limit(16m)
  var viewer = Viewer()
  soon = viewer.world.habitat.time + 0.5
  find = viewer.foresee(world => shared_find_since(soon, world))
  viewer.watch(find.host)
  memory = copy viewer.world.parties[find.host].octopus.memory
  viewer.pass_until(find.time + 0.3)

  (tab, leader, other) = (viewer.tab, names.of_fish(find.leader), names.of_fish(find.other))
  expect tab.texts(css(".diary li"))
    == ["{leader} was right: {find.flushed} shrimp flushed. {other} signaled there too."]
  for fish in [find.leader, find.other] {
    row = tab.texts(css(".memory b")).find(names.of_fish(fish)) else panic("it's in the party")
    expect tab.texts(css(".memory td:nth-child(3)"))[row]
      == "{memory.of(fish).helped + find.flushed}"
    is_unmoved = tab.texts(css(".memory td:nth-child(2)"))[row] == "{memory.of(fish).record}"
    expect is_unmoved == (fish == find.other)
  }
}

// ## The figures and the pace

test "the figures are the reef's own, and stand still in a pause but for the viewer's changes" {
  set_time_limit(16m)
  viewer = Viewer(is_paused: true)
  (tab, world, books) = (viewer.tab, viewer.world, viewer.world.habitat.ledger)
  figures = [books.hidden.sum(), books.fleeing.size, books.eaten, books.escaped]
  punches = world.parties.sum(party => party.punches)
  expect tab.texts(css(".fates dt")) == ["hiding", "fleeing", "eaten", "got away"]
  expect tab.texts(css(".fates dd")) == figures.map(figure => figure.with_commas())
  expect world.parties.size >= 200
  expect tab.texts(css(".population"))
    == ["{world.parties.size} octopuses · {world.fish_count} fish · {punches} punches"]

  for key in ["2", "6"] {
    tab.press(key)
    _ = viewer.tap()
  }

  wait(500ms)
  expect tab.texts(css(".fates dd"))[0] == (figures[0] + 12).with_commas()
  expect tab.has_text(css(".population"), " {world.fish_count + 3} fish")
}

fn eaten_in_two_seconds(tab: BrowserTab) -> Int {
  before = shrimp_counts(tab).eaten
  wait(2s)
  shrimp_counts(tab).eaten - before
}

test "the reef can be sped up, and lives on when the GPU is taken away" {
  set_time_limit(16m)
  tab = open_reef(800, 600)
  tab.set_frame_rate(12)
  wait(500ms)
  usual = eaten_in_two_seconds(tab)
  tab.click("Faster")
  expect eaten_in_two_seconds(tab) > usual * 2 > 0

  tab.click("Pause")
  wait(500ms)
  eaten = shrimp_counts(tab).eaten
  tab.lose_gpu(missing_for: 1s)
  wait(3s)
  expect shrimp_counts(tab).eaten == eaten
  tab.set_gpu_drawing(true)
  wait(100ms)
  expect tab.color_at(css("canvas"), 20, 300).b > 20
}

test "the whole reef is a pale island in a deep blue sea, laced with tracks" {
  set_time_limit(16m)
  tab = open_reef(800, 600)
  tab.set_frame_rate(12)
  wait(200ms)
  tab.click("Whole reef")
  wait(3s)
  expect tab.attribute("Whole reef", "aria-pressed") == "true" and tab.count(css(".tags span")) == 1
  tab.set_gpu_drawing(true)
  wait(100ms)
  sea = tab.color_at(css("canvas"), 10, 590)
  expect sea.r < 20 and sea.g < 70 and sea.b > sea.g + 20
  across = List.filled_by(100, k => tab.color_at(css("canvas"), 150 + F64(k) * 5, 300))
  expect across.count(color => color.g > 85) > 30 and across.any(color => color.r > 150)

  // Choosing a party dives back in, until the names of its fish show.
  tab.set_gpu_drawing(false)
  tab.click("Next party")
  wait(2s)
  expect tab.attribute("Whole reef", "aria-pressed") == "false" and tab.count(css(".tags span")) > 1
}

// ## The field guide

test "the field guide explains the net, the scoop and the logbook, and suggests an experiment" {
  set_time_limit(16m)
  tab = open_reef(800, 600)
  wait(300ms)
  tab.click("Field guide")
  for words in ["into a bucket", "leaves a mark", "take all the sergeants out", "gone for good"] {
    expect tab.has_text(css("dialog"), words)
  }

  for label in ["Net", "Scoop", "Logbook"] { expect tab.has_text(css(".shortcuts"), label) }
}

test "the field guide can start the reef again with no fish" {
  set_time_limit(16m)
  tab = open_reef(800, 600)
  wait(300ms)
  tab.click("Field guide")
  expect tab.has_text(css("dialog"), "only wait for scraps")
  tab.click("Start again with no fish")
  wait(300ms)
  expect tab.count(css("dialog")) == 0
  expect tab.has_text(css(".population"), "· 0 fish · 0 punches")
  expect tab.is_visible("No fish are with it now.")
}

// ## Some minutes on

test "night darkens the bed, while the animals stay bright" {
  set_time_limit(25m)
  tab = open_reef(400, 300)
  tab.set_frame_rate(12)
  by_day = brightnesses(tab)
  tab.click("Faster")
  wait(47s)
  by_night = brightnesses(tab)
  expect by_night[by_night.size / 2] < by_day[by_day.size / 2] * 2 / 3
  expect by_night[by_night.size - 1] > 330 and tab.browser_messages().is_empty()
}

// The sums of red, green and blue at places across the middle of the picture, from dark to bright.
fn brightnesses(tab: BrowserTab) -> List<Int> {
  tab.set_gpu_drawing(true)
  wait(200ms)
  colors = List.filled_by(
    150,
    k => tab.color_at(css("canvas"), 130 + F64(k % 15) * 10, 105 + F64(k / 15) * 10),
  )
  tab.set_gpu_drawing(false)
  colors.map(color => color.r + color.g + color.b).sorted()
}
