// Works out a wagon's greatest payload over a section, and over a route.
import ./figures { Section, SpeedKmh, Wagon }

pub type Limit = axle_load | metre_load

// What one section allows a wagon at one speed. The limit is the tighter of the section's two.
pub type Allowance =
  | payload(kg: Int, limit: Limit)
  | overweight(excess_kg: Int, limit: Limit)  // The tare alone is over the limit.
  | too_fast                                  // No band covers the speed.

// The most that the loaded wagon may weigh under the axle limit, or none if it's too fast.
pub fn gross_by_axles(section: Section, wagon: Wagon, speed: SpeedKmh) -> Int? {
  (try section.axle_limit(speed)) * wagon.axles
}

// The same under the limit on load per metre. It's rounded down, which is the safe side.
pub fn gross_by_length(section: Section, wagon: Wagon) -> Int {
  section.max_kg_per_metre * wagon.length_mm / 1_000
}

pub fn allowance(section: Section, wagon: Wagon, speed: SpeedKmh) -> Allowance {
  by_length = gross_by_length(section, wagon)
  match gross_by_axles(section, wagon, speed) {
    some(by_axles) if by_axles <= by_length => allowance_under(:axle_load, by_axles, wagon)
    none if wagon.tare_kg <= by_length => :too_fast
    else => allowance_under(:metre_load, by_length, wagon)
  }
}

fn allowance_under(limit: Limit, gross_kg: Int, wagon: Wagon) -> Allowance {
  spare_kg = gross_kg - wagon.tare_kg
  if spare_kg >= 0 { :payload(spare_kg, limit) } else { :overweight(-spare_kg, limit) }
}

// Orders allowances from the weakest up. Overweight comes before too fast, so that a section whose
// limit the tare exceeds is always the one to be named.
fn Allowance.strength(self) -> Int {
  match self {
    :overweight(excess_kg, _) => -1 - excess_kg
    :too_fast => -1
    :payload(kg, _) => kg
  }
}

// A route's weakest section, by its index, and what that section allows.
pub data Weakest { index: Size, allowance: Allowance }

// Of sections that are equally weak, this returns the first.
pub fn weakest(sections: [Section], wagon: Wagon, speed: SpeedKmh) -> Weakest {
  require not sections.is_empty()

  var found = Weakest { index: 0, allowance: allowance(sections[0], wagon, speed) }
  for index in 1..sections.size {
    allowed = allowance(sections[index], wagon, speed)
    if allowed.strength() < found.allowance.strength() {
      found = Weakest { index, allowance: allowed }
    }
  }

  found
}
