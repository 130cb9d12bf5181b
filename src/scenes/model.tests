// Compares the whole server with the plain answer and the plain plan, after any sequence of edits.
import csv
import format
import json { Json }
import server/scenarios { kill, start, wait }
import /src/figures { Section, Train, Wagon }
import /src/fixtures { section }
import /src/main { with_server }
import /src/plain_answer { PlainAnswer }
import /src/plain_plan { PlainRow }
import ./helpers/crew { Crew, found_team, found_track_owner, wagon_body }
import ./helpers/trip { PlanReply, Trip }

with scenarios

// The figures below are tiny, so that the plain answer can count kilograms. There are few of them,
// so that sections often tie, and an edit often brings back figures that were asked about before.
table Level | tare_kg: Int | axles: Int | length_mm: Int | axle_kg: Int | metre_kg: Int | kmh: Int {
  low       | 12           | 2          | 1_500          | 6            | 9             | 80
  middle    | 20           | 3          | 2_000          | 10           | 15            | 100
  high      | 24           | 4          | 2_500          | 15           | 25            | 120
}

data Track {
  axle: Level = :middle,
  slow_gain: Level = :low,
  metre: Level = :high,
  top: Level = :high,
}

fn Track.named(self, name: Str) -> Section {
  slow_kg = @axle.axle_kg + Int(@slow_gain)
  section(name, @metre.metre_kg, [(@axle.axle_kg, @top.kmh), (slow_kg, 60)])
}

type Tracks = List<Track> where 1 <= it.size <= 3
type Slot = Int where 0 <= it <= 1
type TrackEdit = axle(Level) | slow_gain(Level) | metre(Level) | top(Level)
type WagonEdit = tare(Level) | axles(Level) | length(Level)

type Step =
  | edit_section(route: Slot, section: u8, change: TrackEdit)
  | replace_route(route: Slot, tracks: Tracks)
  | send_stale_edits(route: Slot, tracks: Tracks)
  | swap_route_for_new(route: Slot, tracks: Tracks)
  | edit_wagon(wagon: Slot, change: WagonEdit)
  | send_stale_wagon(wagon: Slot, change: WagonEdit)
  | swap_wagon_for_new(wagon: Slot, change: WagonEdit)
  | restart

type Steps = List<Step> where it.size <= 10

fn Wagon.edited(self, change: WagonEdit) -> Wagon {
  match change {
    :tare(level) => Wagon { ..self, tare_kg: level.tare_kg }
    :axles(level) => Wagon { ..self, axles: level.axles }
    :length(level) => Wagon { ..self, length_mm: level.length_mm }
  }
}

fn Track.edited(self, change: TrackEdit) -> Track {
  match change {
    :axle(axle) => Track { ..self, axle }
    :slow_gain(slow_gain) => Track { ..self, slow_gain }
    :metre(metre) => Track { ..self, metre }
    :top(top) => Track { ..self, top }
  }
}

fn sections_of(tracks: Tracks) -> List<Section> {
  List.filled_by(tracks.size, i => tracks[i].named("S{i}"))
}

data ModelRoute { id: Text, revision: Int = 1, tracks: Tracks }
data ModelWagon { id: Text, revision: Int = 1, wagon: Wagon }

// What the server should hold: two routes and two wagon types. `replies` has the answers that it
// should reuse, by route, wagon type and speed, and `plans` has the plans, by their load too.
data Model {
  owner: Crew,
  planners: Crew,
  routes: List<ModelRoute>,
  wagons: List<ModelWagon>,
  replies: Map<(Slot, Slot, Int), Text> = Map(),
  plans: Map<(Slot, Slot, Int, Int), PlanReply> = Map(),
}

fn Crew.add_model_route(self, tracks: Tracks) -> ModelRoute {
  ModelRoute { id: @add_route(sections_of(tracks)), tracks }
}

fn Crew.add_model_wagon(self, wagon: Wagon) -> ModelWagon {
  ModelWagon { id: @add_wagon_type("Flat", wagon), wagon }
}

// The routes start out alike, and so do the wagon types, so only their ids tell them apart.
fn Model.new(tracks: Tracks) -> Model {
  (owner, planners) = (found_track_owner("ola"), found_team("ann"))
  wagon = Wagon { tare_kg: 20, axles: 3, length_mm: 2_000 }
  Model {
    owner,
    planners,
    routes: List.filled_by(2, _ => owner.add_model_route(tracks)),
    wagons: List.filled_by(2, _ => planners.add_model_wagon(wagon)),
  }
}

fn Model.trip(self, route: Slot, wagon: Slot) -> Trip {
  Trip {
    owner: @owner,
    planners: @planners,
    route: @routes[route].id,
    wagon_type: @wagons[wagon].id,
  }
}

// Takes the step on both the server and the model.
fn Model.apply(edit self, step: Step) {
  match step {
    :edit_section(slot, section, change) => {
      edit route = @routes[slot]
      at = Int(section) % route.tracks.size
      route.tracks[at] = route.tracks[at].edited(change)
      edited = sections_of(route.tracks)[at]
      expect @owner.set_limits(route.id, route.revision, edited).status() == 200
      route.revision += 1
    }
    :replace_route(slot, tracks) => {
      ModelRoute { id, revision, .. } = @routes[slot]
      expect @owner.replace_route(id, revision, sections_of(tracks)).status() == 200
      @routes[slot] = ModelRoute { id, revision: revision + 1, tracks }
    }
    :send_stale_edits(slot, tracks) => {
      ModelRoute { id, revision, .. } = @routes[slot]
      sections = sections_of(tracks)
      for stale in [revision - 1, revision + 1] {
        expect @owner.replace_route(id, stale, sections).status() == 409
        for edited in sections { expect @owner.set_limits(id, stale, edited).status() == 409 }
      }
    }
    :swap_route_for_new(slot, tracks) => {
      gone = @trip(slot, 0)
      expect @owner.manager.delete("{@owner.path}/routes/{gone.route}").status() == 204
      @routes[slot] = @owner.add_model_route(tracks)

      // If its id could come back, then so could its revisions, and their answers.
      expect @owner.replace_route(gone.route, revision: 1, sections_of(tracks)).status() == 404
      expect gone.ask(60).status() == 404
    }
    :edit_wagon(slot, change) => {
      edit row = @wagons[slot]
      row.wagon = row.wagon.edited(change)
      path = "{@planners.path}/wagon-types/{row.id}"
      reply = @planners.manager.put(path, wagon_body("Flat", row.wagon, row.revision))
      row.revision += 1
      expect reply.status() == 200 and reply.int_at("revision") == row.revision
    }
    :send_stale_wagon(slot, change) => {
      ModelWagon { revision, wagon, .. } = @wagons[slot]
      edited = wagon.edited(change)
      for stale in [revision - 1, revision + 1] {
        expect @trip(0, slot).replace_wagon(@planners.manager, stale, "Flat", edited).status()
          == 409
      }
    }
    :swap_wagon_for_new(slot, change) => {
      gone = @trip(0, slot)
      expect @planners.manager.delete("{@planners.path}/wagon-types/{gone.wagon_type}").status()
        == 204
      @wagons[slot] = @planners.add_model_wagon(@wagons[slot].wagon.edited(change))
      expect gone.ask(60).status() == 404
    }
    :restart => {
      kill()
      start([])
    }
  }

  @replies.retain(((route, wagon, _), _) => step.keeps_replies(route, wagon))
  @plans.retain(((route, wagon, _, _), _) => step.keeps_replies(route, wagon))
}

fn Step.keeps_replies(self, route: Slot, wagon: Slot) -> Bool {
  match self {
    :edit_section(slot, _, _) | :replace_route(slot, _) | :swap_route_for_new(slot, _) =>
      route != slot
    :edit_wagon(slot, _) | :swap_wagon_for_new(slot, _) => wagon != slot
    :send_stale_edits(_, _) | :send_stale_wagon(_, _) => true
    :restart => false
  }
}

data PayloadReply is Json {
  answer: format.Flat<PlainAnswer>,
  route_revision: Int,
  computed_at: Text,
  stepped_payload_kg: Int?,
}

data SheetRow is csv.Csv { section: Text, max_axle_kg: Int?, payload_kg: Int?, is_weakest: Bool }

fn Model.check_question(edit self, route: Slot, wagon: Slot, speed: Int) {
  (trip, sections) = (@trip(route, wagon), sections_of(@routes[route].tracks))
  figures = @wagons[wagon].wagon
  expected = plain_answer.over(sections, figures, speed)

  body = trip.ask(speed).body
  reply = json.decode<PayloadReply>(body)
  expect reply.answer.value == expected and reply.route_revision == @routes[route].revision
  expect body == @replies.get_or_insert((route, wagon, speed), body)
  expect reply.stepped_payload_kg is none

  stepped_payload_kg = plain_answer.in_steps(sections, figures, speed, step_kg: 4)
  expect json.decode<PayloadReply>(trip.ask_in_steps(4, speed).body)
    == PayloadReply { ..reply, stepped_payload_kg }

  sheet = @planners.manager.get(trip.path("limits.csv", speed)).body
  expect csv.decode<SheetRow>(sheet, ',') == sections.map(section => SheetRow {
    section: section.name,
    max_axle_kg: plain_answer.axle_limit(section, speed),
    payload_kg: plain_answer.over([section], figures, speed).payload_kg,
    is_weakest: section.name == expected.weakest_section,
  })
}

fn Model.check_plan(edit self, route: Slot, wagon: Slot, speed: Int, load_kg: Int) {
  (trip, sections) = (@trip(route, wagon), sections_of(@routes[route].tracks))
  train = Train { wagon: @wagons[wagon].wagon, load_kg, top_kmh: speed }

  reply = trip.ask_plan(load_kg, speed)
  expect reply.plan.value == plain_plan.over(sections, train)
  expect reply.route_revision == @routes[route].revision
  expect reply == @plans.get_or_insert((route, wagon, speed, load_kg), reply)

  sheet = @planners.manager.get(trip.run_path("run-plan.csv", load_kg, speed)).body
  expect csv.decode<PlainRow>(sheet, ',') == sections.map(section => plain_plan.row(section, train))
}

// Asks every question, so that each has an answer that the next step could leave stale.
fn Model.check(edit self) {
  wait(1s)  // An answer that's worked out again then has a later `computed_at`.
  for route in 0..2 {
    for wagon in 0..2 {
      for speed in [60, 61, 101] { @check_question(route, wagon, speed) }
      for (speed, load_kg) in [(60, 11), (101, 11), (101, 0)] {
        @check_plan(route, wagon, speed, load_kg)
      }
    }
  }
}

fn play(tracks: Tracks, steps: [Step]) {
  with_server(() => {
    var model = Model(tracks)
    model.check()
    for step in steps {
      model.apply(step)
      model.check()
    }
  })
}

test "after any edits, each reply is the plain answer, and is reused until its figures change" (
  tracks: Tracks,
  steps: Steps,
) {
  set_time_limit(120s)
  play(tracks, steps)
}

// Drawn steps might miss one of these. Each changes an answer that has just been given.
test "a change to any one figure ends the answers that came from it" {
  play(
    [Track {}, Track {}],
    [
      :edit_wagon(0, :tare(:low)),
      :edit_wagon(0, :axles(:high)),
      :edit_section(0, 1, :slow_gain(:high)),
      :edit_section(0, 0, :slow_gain(:middle)),
      :edit_wagon(0, :length(:low)),
      :edit_section(0, 1, :metre(:low)),
      :edit_section(1, 1, :top(:middle)),
      :edit_section(1, 0, :axle(:low)),
      :replace_route(1, [Track { axle: :high }]),
      :send_stale_edits(1, [Track { axle: :low }]),
      :send_stale_wagon(0, :tare(:high)),
      :swap_route_for_new(1, [Track { metre: :middle }]),
      :swap_wagon_for_new(1, :tare(:high)),
      :restart,
    ],
  )
}
