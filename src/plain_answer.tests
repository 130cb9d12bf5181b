// A slow, obvious version of the answer, which tries one kilogram after another. It's written from
// SPEC.md and README.md, and calls none of the code that it checks.
import json { Json }
import ./figures { Section, Wagon }

pub data PlainAnswer is Json {
  status: Text,
  payload_kg: Int? = none,
  excess_kg: Int? = none,
  limited_by: Text,
  weakest_section: Text,
}

// The limit of the first band to end at this speed or above it.
pub fn axle_limit(section: Section, speed: Int) -> Int? {
  for top in speed..=1_000 {
    for band in section.bands {
      if band.up_to_kmh == top { return band.max_axle_kg }
    }
  }

  none
}

// The first section on which this gross weight is too heavy, and the limit that it breaks there.
fn first_overloaded(sections: [Section], wagon: Wagon, speed: Int, gross_kg: Int) -> (Text, Text)? {
  for section in sections {
    if axle_limit(section, speed) is some(kg) and gross_kg > kg * wagon.axles {
      return (section.name, "axle_load")
    }

    if gross_kg * 1_000 > section.max_kg_per_metre * wagon.length_mm {
      return (section.name, "metre_load")
    }
  }

  none
}

pub fn over(sections: [Section], wagon: Wagon, speed: Int) -> PlainAnswer {
  var gross_kg = 0
  while first_overloaded(sections, wagon, speed, gross_kg + 1) is none { gross_kg += 1 }
  (weakest_section, limited_by) =
    first_overloaded(sections, wagon, speed, gross_kg + 1) else panic("the loop ended there")

  if wagon.tare_kg > gross_kg {
    excess_kg = wagon.tare_kg - gross_kg
    return PlainAnswer { status: "unusable", excess_kg, limited_by, weakest_section }
  }

  if sections.first_where(section => axle_limit(section, speed) is none) is some(too_slow) {
    return PlainAnswer { status: "unusable", limited_by: "speed", weakest_section: too_slow.name }
  }

  PlainAnswer {
    status: "usable",
    payload_kg: gross_kg - wagon.tare_kg,
    limited_by,
    weakest_section,
  }
}

// Loads one step after another, until the next would overload a section. That's the greatest
// multiple of the step that the route allows.
pub fn in_steps(sections: [Section], wagon: Wagon, speed: Int, step_kg: Int) -> Int? {
  if over(sections, wagon, speed).status != "usable" { return none }

  var load_kg = 0
  while first_overloaded(sections, wagon, speed, wagon.tare_kg + load_kg + step_kg) is none {
    load_kg += step_kg
  }

  load_kg
}
