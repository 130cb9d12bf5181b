// Works out how fast a loaded train may run over one section, and what holds it back.
import json { Json }
import ./answer { Cause }
import ./figures { Band, Section, SpeedKmh, Train }
import ./payload { Limit }

// Every band covers this speed, so a section is then at its slowest band, and allows the most.
pub const crawl_kmh = 1

// A section that's planned below the train's top speed. `shed_kg` is the least to take off the load
// to run it any faster.
pub data Slowing is Json { section: Text, speed_kmh: SpeedKmh, limited_by: Cause, shed_kg: Int? }

// A section that's too weak for the load at any speed. `excess_kg` is at its slowest band.
pub data Overload { section: Text, limited_by: Cause, excess_kg: Int }
pub Overload is Json { section as "weakest_section" }  // A plan only shows the worst one.

pub type Pace = full_speed | slowed(Slowing) | overloaded(Overload)

// What the claims mean by each figure. These are written from the requirements, in terms of what a
// section allows, and share nothing with the code below.
pub spec fn carries(section: Section, train: Train, speed: Int) -> Bool {
  payload.allows(section, train.wagon, speed, train.load_kg)
}

pub spec fn is_open_speed(section: Section, top_kmh: Int, speed: Int) -> Bool {
  speed <= top_kmh
    and payload.covers(section, speed)
    and (speed == top_kmh or not payload.covers(section, speed + 1))
}

pub spec fn is_planned_speed(section: Section, train: Train, speed: Int) -> Bool {
  1 <= speed <= train.top_kmh
    and carries(section, train, speed)
    and every faster in speed + 1..=train.top_kmh { not carries(section, train, faster) }
}

pub spec fn Slowing.is_true_of(self, section: Section, train: Train) -> Bool {
  (wagon, faster) = (train.wagon, @speed_kmh + 1)
  is_open = is_open_speed(section, train.top_kmh, @speed_kmh)
  @section == section.name
    and @speed_kmh < train.top_kmh
    and is_planned_speed(section, train, @speed_kmh)
    and match (@limited_by, @shed_kg) {
      (:speed, none) => is_open
      (:axle_load, none) => not is_open and not payload.allows(section, wagon, faster, 0)
      (:axle_load, some(kg)) => not is_open
        and 0 < kg <= train.load_kg
        and payload.allows(section, wagon, faster, train.load_kg - kg)
        and not payload.allows(section, wagon, faster, train.load_kg - kg + 1)
      else => false
    }
}

pub spec fn Overload.is_true_of(self, section: Section, train: Train) -> Bool {
  limit: Limit = if @limited_by is :axle_load { :axle_load } else { :metre_load }
  @section == section.name
    and @limited_by is not :speed
    and @excess_kg > 0
    and payload.is_at_limit(section, train.wagon, 1, train.load_kg - @excess_kg, limit)
}

pub fn Pace.slowing(self) -> Slowing? {
  claim match result {
    some(slowed) => self == :slowed(slowed)
    none => self is not :slowed(_)
  }

  if self is :slowed(slowed) { slowed } else { none }
}

// The lower of the train's top speed and the top of the section's fastest band.
pub fn open_speed(section: Section, top_kmh: SpeedKmh) -> SpeedKmh {
  claim is_open_speed(section, top_kmh, result)

  fastest = section.bands.max_by(band => band.up_to_kmh) else panic("a section has a band")
  min(fastest.up_to_kmh, top_kmh)
}

// The highest speed, up to the train's own, at which the section allows the load.
fn planned_speed(section: Section, train: Train) -> SpeedKmh? {
  claim match result {
    some(speed) => is_planned_speed(section, train, speed)
    none => not carries(section, train, 1)
  }

  gross_kg = train.wagon.tare_kg + train.load_kg
  if gross_kg > payload.gross_by_length(section, train.wagon) { return none }

  strong_enough = section.bands.filter(band => gross_kg <= band.max_axle_kg * train.wagon.axles)
  fastest = try strong_enough.max_by(band => band.up_to_kmh)
  min(fastest.up_to_kmh, train.top_kmh)
}

pub fn over(section: Section, train: Train) -> Pace {
  claim never panics
  claim match result {
    :full_speed => carries(section, train, train.top_kmh)
    :slowed(slowed) => slowed.is_true_of(section, train)
    :overloaded(overloaded) => overloaded.is_true_of(section, train)
      and every speed in 1..=train.top_kmh { not carries(section, train, speed) }
  }

  match planned_speed(section, train) {
    some(speed) if speed == train.top_kmh => :full_speed
    some(speed) => :slowed(slowing(section, train, speed))
    none => :overloaded(overload(section, train))
  }
}

fn slowing(section: Section, train: Train, speed_kmh: SpeedKmh) -> Slowing {
  if speed_kmh >= open_speed(section, train.top_kmh) {
    return Slowing { section: section.name, speed_kmh, limited_by: :speed, shed_kg: none }
  }

  faster = payload.allowance(section, train.wagon, speed_kmh + 1)
  shed_kg = faster.payload_kg().map(kg => train.load_kg - kg)
  Slowing { section: section.name, speed_kmh, limited_by: :axle_load, shed_kg }
}

fn overload(section: Section, train: Train) -> Overload {
  (excess_kg, limit) = match payload.allowance(section, train.wagon, crawl_kmh) {
    :payload(kg, limit) => (train.load_kg - kg, limit)
    :overweight(tare_excess_kg, limit) => (train.load_kg + tare_excess_kg, limit)
    :too_fast => panic("every band covers a crawl")
  }

  Overload { section: section.name, limited_by: answer.cause(limit), excess_kg }
}

// The speed that the plan and its sheet give a section, or 0 if it has none.
pub spec fn Pace.kmh(self, train: Train) -> Int {
  match self {
    :full_speed => train.top_kmh
    :slowed(slowed) => slowed.speed_kmh
    :overloaded(_) => 0
  }
}

// A lighter load never lowers a section's planned speed, or leaves it without one.
pub proof fn lighter_is_never_slower(section: Section, heavy: Train, light: Train) {
  require light.wagon == heavy.wagon and light.top_kmh == heavy.top_kmh
  require light.load_kg <= heavy.load_kg

  claim over(section, light).kmh(light) >= over(section, heavy).kmh(heavy)
}

// The track is never overloaded, even if the driver goes slower than planned: the axles are within
// the limit of every band up to the one that the speed falls in, and the metre limit is kept.
pub proof fn track_is_never_overloaded(
  section: Section,
  train: Train,
  speed: SpeedKmh,
  band: Band,
) {
  require section.bands.has(band)
  require every other in section.bands {
    other.up_to_kmh < speed or other.up_to_kmh >= band.up_to_kmh
  }

  spec gross_kg = train.wagon.tare_kg + train.load_kg
  claim if speed <= over(section, train).kmh(train) {
    gross_kg <= band.max_axle_kg * train.wagon.axles
      and gross_kg * 1_000 <= section.max_kg_per_metre * train.wagon.length_mm
  }
}
