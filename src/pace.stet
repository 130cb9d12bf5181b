// Works out how fast a loaded train may run over one section, and what holds it back.
import json { Json }
import ./answer { Cause }
import ./figures { Section, SpeedKmh, Train }
import ./payload

// Every band covers this speed, so a section is then at its slowest band, and allows the most.
pub const crawl_kmh = 1

// A section that's planned below the train's top speed. `shed_kg` is the least to take off the load
// to run it any faster.
pub data Slowing is Json { section: Text, speed_kmh: SpeedKmh, limited_by: Cause, shed_kg: Int? }

// A section that's too weak for the load at any speed. `excess_kg` is at its slowest band.
pub data Overload { section: Text, limited_by: Cause, excess_kg: Int }

pub type Pace = full_speed | slowed(Slowing) | overloaded(Overload)

pub fn Pace.slowing(self) -> Slowing? {
  if self is :slowed(slowed) { slowed } else { none }
}

// The lower of the train's top speed and the top of the section's fastest band.
pub fn open_speed(section: Section, top_kmh: SpeedKmh) -> SpeedKmh {
  fastest = section.bands.max_by(band => band.up_to_kmh) else panic("a section has a band")
  min(fastest.up_to_kmh, top_kmh)
}

// The highest speed, up to the train's own, at which the section allows the load.
fn planned_speed(section: Section, train: Train) -> SpeedKmh? {
  gross_kg = train.wagon.tare_kg + train.load_kg
  if gross_kg > payload.gross_by_length(section, train.wagon) { return none }

  strong_enough = section.bands.filter(band => gross_kg <= band.max_axle_kg * train.wagon.axles)
  fastest = try strong_enough.max_by(band => band.up_to_kmh)
  min(fastest.up_to_kmh, train.top_kmh)
}

pub fn over(section: Section, train: Train) -> Pace {
  match planned_speed(section, train) {
    some(speed) if speed == train.top_kmh => :full_speed
    some(speed) => :slowed(slowing(section, train, speed))
    none => :overloaded(overload(section, train))
  }
}

fn slowing(section: Section, train: Train, speed_kmh: SpeedKmh) -> Slowing {
  if speed_kmh >= open_speed(section, train.top_kmh) {
    return Slowing { section: section.name, speed_kmh, limited_by: :speed, shed_kg: none }
  }

  faster = payload.allowance(section, train.wagon, speed_kmh + 1)
  shed_kg = faster.payload_kg().map(kg => train.load_kg - kg)
  Slowing { section: section.name, speed_kmh, limited_by: :axle_load, shed_kg }
}

fn overload(section: Section, train: Train) -> Overload {
  (excess_kg, limit) = match payload.allowance(section, train.wagon, crawl_kmh) {
    :payload(kg, limit) => (train.load_kg - kg, limit)
    :overweight(tare_excess_kg, limit) => (train.load_kg + tare_excess_kg, limit)
    :too_fast => panic("every band covers a crawl")
  }

  Overload { section: section.name, limited_by: answer.cause(limit), excess_kg }
}
