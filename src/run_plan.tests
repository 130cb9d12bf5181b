import ./figures { Band, Wagon }
import ./fixtures { hopper, section }
import ./plain_plan { PlainPlan }

test "of sections that are exceeded by as much, the first is named, with its own limit" {
  train = Train { wagon: Wagon { ..hopper, length_mm: 10_000 }, load_kg: 59_000, top_kmh: 100 }
  sections = [
    section("Less", 9_000, [(20_100, 120)]),
    section("First", 8_000, [(22_500, 120)]),
    section("Second", 9_000, [(20_000, 40), (10_000, 120)]),
  ]

  expect over(sections, train).outcome.value
    == :unusable(Overload { section: "First", limited_by: :metre_load, excess_kg: 1_000 })
}

test "a payload of 0 is given, and not left out" {
  train = Train { wagon: hopper, load_kg: 0, top_kmh: 1 }
  expect json.encode(over([section("Trestle", 8_000, [(5_500, 1)])], train))
    == `{"status":"usable","max_payload_kg":0,"free_payload_kg":0,"steady_speed_kmh":1,"slowings":[]}`
}

// These figures are tiny, so that the plain plan can count kilograms, and so that they often tie.
type Few = Int where 1 <= it <= 6
type Counts = List<Few> where 1 <= it.size <= 4
data SmallTrack { tops: Counts, metre: Few, strength: Few, gain: Few }
type SmallTracks = List<SmallTrack> where 1 <= it.size <= 4

// The bands are in any order, and may be level or repeated.
fn SmallTrack.named(self, name: Str) -> Section {
  bands = @tops.map(top => Band { up_to_kmh: top, max_axle_kg: @strength + (6 - top) * @gain / 3 })
  Section { name, bands, max_kg_per_metre: 4 * @metre }
}

data SmallWorld { tracks: SmallTracks, tare: Few, axles: Few, length: Few }

fn SmallWorld.for_each_train(self, try_plan: fn([Section], Train)) {
  sections = List.filled_by(@tracks.size, i => @tracks[i].named("S{i}"))
  wagon = Wagon { tare_kg: 2 * @tare, axles: @axles, length_mm: 500 + 375 * @length }
  for top_kmh in 1..=7 {
    for load_kg in 0..20 { try_plan(sections, Train { wagon, load_kg, top_kmh }) }
  }
}

fn SmallWorld.expect_plain_plans(self) {
  @for_each_train((sections, train) => {
    expect json.decode_strict<PlainPlan>(json.encode(over(sections, train)))
      == plain_plan.over(sections, train)
  })
}

test "a plan is the plain plan" (world: SmallWorld) { world.expect_plain_plans() }

// Drawn worlds seldom have a section with three different limits, and a load that needs each.
test "a plan over stepped bands is the plain plan" {
  stepped = SmallTrack { tops: [4, 2, 6], metre: each(3, 6), strength: each(1, 4), gain: 4 }
  short = SmallTrack { tops: [3, 5], metre: each(4, 5), strength: each(2, 5), gain: 3 }
  world = SmallWorld { tracks: [stepped, short], tare: each(1, 3, 6), axles: 2, length: 1 }
  world.expect_plain_plans()
}

test "a plan agrees with the payload answer at each speed" (world: SmallWorld) {
  world.for_each_train((sections, train) => {
    outcome = over(sections, train).outcome.value
    for speed in 1..=train.top_kmh {
      payload_kg = answer.over(sections, train.wagon, speed).verdict.value.payload_kg
      expect (payload_kg is some(kg) and kg >= train.load_kg)
        == (outcome is :usable(usable) and speed <= usable.steady_speed_kmh)
    }
  })
}

test "a lighter load is never planned slower, or refused" (world: SmallWorld) {
  world.for_each_train((sections, train) => {
    lighter = Train { ..train, load_kg: train.load_kg / 2 }
    if over(sections, train).outcome.value is :usable(heavy) {
      expect over(sections, lighter).outcome.value is :usable(light) and light.slowings.all(it => {
        heavy.slowings.any(was => was.section == it.section and was.speed_kmh <= it.speed_kmh)
      })
    }
  })
}
