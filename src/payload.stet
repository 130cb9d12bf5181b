// Works out a wagon's greatest payload over a section, and over a route.
import ./figures { Band, Section, SpeedKmh, Wagon }

// What the claims mean by a section allowing a load. These are written from SPEC.md, and share
// nothing with the code below, so that a slip there makes a proof fail.
pub spec fn allows(section: Section, wagon: Wagon, speed: Int, load_kg: Int) -> Bool {
  fits_axle_limit(section, wagon, speed, load_kg) and fits_metre_limit(section, wagon, load_kg)
}

spec fn fits_axle_limit(section: Section, wagon: Wagon, speed: Int, load_kg: Int) -> Bool {
  any band in section.bands {
    speed <= band.up_to_kmh and wagon.tare_kg + load_kg <= band.max_axle_kg * wagon.axles
  }
}

spec fn fits_metre_limit(section: Section, wagon: Wagon, load_kg: Int) -> Bool {
  (wagon.tare_kg + load_kg) * 1_000 <= section.max_kg_per_metre * wagon.length_mm
}

pub spec fn covers(section: Section, speed: Int) -> Bool {
  any band in section.bands { speed <= band.up_to_kmh }
}

pub spec fn tare_exceeds_limit(section: Section, wagon: Wagon, speed: Int) -> Bool {
  not fits_metre_limit(section, wagon, 0)
    or (covers(section, speed) and not fits_axle_limit(section, wagon, speed, 0))
}

spec fn exceeds_axle_limit(section: Section, wagon: Wagon, speed: Int, load_kg: Int) -> Bool {
  covers(section, speed) and not fits_axle_limit(section, wagon, speed, load_kg)
}

// Here a negative load stands for a wagon that's so much lighter than its tare.
pub spec fn is_too_heavy(section: Section, wagon: Wagon, speed: Int, load_kg: Int) -> Bool {
  exceeds_axle_limit(section, wagon, speed, load_kg)
    or not fits_metre_limit(section, wagon, load_kg)
}

// This load isn't too heavy, and one kilogram more would break `limit`. If that would break both
// limits, it's the axle limit that's named.
pub spec fn is_at_limit(
  section: Section,
  wagon: Wagon,
  speed: Int,
  load_kg: Int,
  limit: Limit,
) -> Bool {
  not is_too_heavy(section, wagon, speed, load_kg)
    and is_too_heavy(section, wagon, speed, load_kg + 1)
    and (limit is :axle_load) == exceeds_axle_limit(section, wagon, speed, load_kg + 1)
}

pub type Limit = axle_load | metre_load

// What one section allows a wagon at one speed. The limit is the tighter of the section's two.
pub type Allowance =
  | payload(kg: Int, limit: Limit)
  | overweight(excess_kg: Int, limit: Limit)  // The tare alone is over the limit.
  | too_fast                                  // No band covers the speed.

pub fn Allowance.payload_kg(self) -> Int? {
  if self is :payload(kg, _) { kg } else { none }
}

// The most that the loaded wagon may weigh under the axle limit, or none if it's too fast.
pub fn gross_by_axles(section: Section, wagon: Wagon, speed: SpeedKmh) -> Int? {
  (try section.axle_limit(speed)) * wagon.axles
}

// The same under the limit on load per metre. It's rounded down, which is the safe side.
pub fn gross_by_length(section: Section, wagon: Wagon) -> Int {
  section.max_kg_per_metre * wagon.length_mm / 1_000
}

pub fn allowance(section: Section, wagon: Wagon, speed: SpeedKmh) -> Allowance {
  claim match result {
    :payload(kg, _) =>
      kg >= 0 and allows(section, wagon, speed, kg) and not allows(section, wagon, speed, kg + 1)
    :overweight(excess_kg, _) => excess_kg > 0 and tare_exceeds_limit(section, wagon, speed)
    :too_fast => not covers(section, speed) and not tare_exceeds_limit(section, wagon, speed)
  }

  claim if result is :payload(kg, limit) { is_at_limit(section, wagon, speed, kg, limit) }
  claim if result is :overweight(excess_kg, limit) {
    is_at_limit(section, wagon, speed, -excess_kg, limit)
  }

  by_length = gross_by_length(section, wagon)
  match gross_by_axles(section, wagon, speed) {
    some(by_axles) if by_axles <= by_length => allowance_under(:axle_load, by_axles, wagon)
    none if wagon.tare_kg <= by_length => :too_fast
    else => allowance_under(:metre_load, by_length, wagon)
  }
}

fn allowance_under(limit: Limit, gross_kg: Int, wagon: Wagon) -> Allowance {
  spare_kg = gross_kg - wagon.tare_kg
  if spare_kg >= 0 { :payload(spare_kg, limit) } else { :overweight(-spare_kg, limit) }
}

// Orders allowances from the weakest up. Overweight comes before too fast, so that a section whose
// limit the tare exceeds is always the one to be named.
fn Allowance.strength(self) -> Int {
  match self {
    :overweight(excess_kg, _) => -1 - excess_kg
    :too_fast => -1
    :payload(kg, _) => kg
  }
}

// A route's weakest section, by its index, and what that section allows.
pub data Weakest { index: Size, allowance: Allowance }

// Of sections that are equally weak, this returns the first.
pub fn weakest(sections: [Section], wagon: Wagon, speed: SpeedKmh) -> Weakest {
  require not sections.is_empty()
  claim never panics
  claim result.index < sections.size
  claim result.allowance == allowance(sections[result.index], wagon, speed)

  // The payload is never negative, and every section allows it.
  claim if result.allowance is :payload(kg, _) {
    kg >= 0 and every section in sections { allows(section, wagon, speed, kg) }
  }

  // The named section wouldn't allow one kilogram more.
  claim if result.allowance is :payload(kg, _) {
    not allows(sections[result.index], wagon, speed, kg + 1)
  }

  // A route is only unusable if the named section refuses even the empty wagon.
  claim if result.allowance is not :payload(_, _) {
    not allows(sections[result.index], wagon, speed, 0)
  }

  // If the tare alone exceeds a section's limit, the route is unusable and such a section is named.
  claim if any section in sections { tare_exceeds_limit(section, wagon, speed) } {
    result.allowance is :overweight(_, _)
      and tare_exceeds_limit(sections[result.index], wagon, speed)
  }

  // Of the sections whose limits the tare exceeds, none is exceeded by more than the named one.
  claim if result.allowance is :overweight(excess_kg, _) {
    every section in sections { not is_too_heavy(section, wagon, speed, -excess_kg) }
  }

  // Each section before the named one is stronger.
  claim every i in 0..result.index {
    match result.allowance {
      :payload(kg, _) => allows(sections[i], wagon, speed, kg + 1)
      :overweight(excess_kg, _) => not is_too_heavy(sections[i], wagon, speed, 1 - excess_kg)
      :too_fast => allows(sections[i], wagon, speed, 0)
    }
  }

  var found = Weakest { index: 0, allowance: allowance(sections[0], wagon, speed) }
  for index in 1..sections.size {
    invariant found.allowance == allowance(sections[found.index], wagon, speed)
    invariant every i in 0..index {
      found.allowance.strength() <= allowance(sections[i], wagon, speed).strength()
    }

    invariant every i in 0..found.index {
      found.allowance.strength() < allowance(sections[i], wagon, speed).strength()
    }

    allowed = allowance(sections[index], wagon, speed)
    if allowed.strength() < found.allowance.strength() {
      found = Weakest { index, allowance: allowed }
    }
  }

  found
}

// Lowering the speed keeps a usable route usable, and never lowers its payload.
pub proof fn slower_never_carries_less(
  sections: [Section],
  wagon: Wagon,
  slow: SpeedKmh,
  fast: SpeedKmh,
) {
  require not sections.is_empty() and slow <= fast

  claim if weakest(sections, wagon, fast).allowance is :payload(fast_kg, _) {
    weakest(sections, wagon, slow).allowance is :payload(slow_kg, _) and slow_kg >= fast_kg
  }
}

// The track is never overloaded: on each section, the loaded wagon's axles are within the limit of
// the very band that the speed falls in, and not just of some faster one.
pub proof fn own_band_is_obeyed(
  sections: [Section],
  wagon: Wagon,
  speed: SpeedKmh,
  i: Size,
  band: Band,
) {
  require i < sections.size and sections[i].bands.has(band) and speed <= band.up_to_kmh
  require every other in sections[i].bands {
    other.up_to_kmh < speed or other.up_to_kmh >= band.up_to_kmh
  }

  claim if weakest(sections, wagon, speed).allowance is :payload(kg, _) {
    wagon.tare_kg + kg <= band.max_axle_kg * wagon.axles
  }
}
