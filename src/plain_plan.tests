// A slow, obvious version of the run plan, which tries one speed and one kilogram after another.
// It's written from the requirements, and calls none of the code that it checks.
import csv
import json { Json }
import ./figures { Section, Train, Wagon }
import ./plain_answer

pub data PlainSlowing is Json { section: Text, speed_kmh: Int, limited_by: Text, shed_kg: Int? }

pub data PlainPlan is Json {
  status: Text,
  steady_speed_kmh: Int? = none,
  slowings: List<PlainSlowing>? = none,
  weakest_section: Text? = none,
  limited_by: Text? = none,
  excess_kg: Int? = none,
  max_payload_kg: Int? = none,
  free_payload_kg: Int? = none,
}

pub data PlainRow is csv.Csv {
  section: Text,
  status: Text = "usable",
  speed_kmh: Int? = none,
  limited_by: Text? = none,
  shed_kg: Int? = none,
  excess_kg: Int? = none,
}

fn fits_axles(section: Section, wagon: Wagon, speed: Int, load_kg: Int) -> Bool {
  plain_answer.axle_limit(section, speed) is some(kg)
    and wagon.tare_kg + load_kg <= kg * wagon.axles
}

fn allows(section: Section, wagon: Wagon, speed: Int, load_kg: Int) -> Bool {
  (wagon.tare_kg + load_kg) * 1_000 <= section.max_kg_per_metre * wagon.length_mm
    and fits_axles(section, wagon, speed, load_kg)
}

fn open_speed(section: Section, train: Train) -> Int {
  var speed: Int = train.top_kmh
  while not section.bands.any(band => speed <= band.up_to_kmh) { speed -= 1 }
  speed
}

fn planned_speed(section: Section, train: Train, load_kg: Int) -> Int? {
  for speed in reverse 1..open_speed(section, train) + 1 {
    if allows(section, train.wagon, speed, load_kg) { return speed }
  }

  none
}

fn shed_to_beat(section: Section, train: Train, speed: Int) -> Int? {
  for kg in 0..=train.load_kg {
    if planned_speed(section, train, train.load_kg - kg) is some(faster) and faster > speed {
      return kg
    }
  }

  none
}

pub fn row(section: Section, train: Train) -> PlainRow {
  named = PlainRow { section: section.name }
  speed_kmh = planned_speed(section, train, train.load_kg) else {
    var excess_kg = 1
    while not allows(section, train.wagon, 1, train.load_kg - excess_kg) { excess_kg += 1 }

    // The limit that's exceeded most is the last to be met as the wagon gets lighter.
    is_metre = fits_axles(section, train.wagon, 1, train.load_kg - excess_kg + 1)
    limited_by = if is_metre { "metre_load" } else { "axle_load" }
    return PlainRow { ..named, status: "unusable", limited_by, excess_kg }
  }

  if speed_kmh == train.top_kmh { return PlainRow { ..named, speed_kmh } }
  if speed_kmh == open_speed(section, train) {
    return PlainRow { ..named, speed_kmh, limited_by: "speed" }
  }

  shed_kg = shed_to_beat(section, train, speed_kmh)
  PlainRow { ..named, speed_kmh, limited_by: "axle_load", shed_kg }
}

fn greatest_load(qualifies: fn(Int) -> Bool) -> Int? {
  var kg = 0
  while qualifies(kg) { kg += 1 }
  if kg == 0 { none } else { kg - 1 }
}

pub fn over(sections: [Section], train: Train) -> PlainPlan {
  plan = PlainPlan {
    status: "usable",
    max_payload_kg: greatest_load(kg => {
      sections.all(section => planned_speed(section, train, kg) is not none)
    }),
    free_payload_kg: greatest_load(kg => {
      sections.all(section => allows(section, train.wagon, open_speed(section, train), kg))
    }),
  }

  rows = sections.map(section => row(section, train))
  if rows.filter_map(it => it.excess_kg).max() is some(excess_kg) {
    worst = rows.first_where(it => it.excess_kg == excess_kg) else panic("it came from a row")
    return PlainPlan {
      ..plan,
      status: "unusable",
      weakest_section: worst.section,
      limited_by: worst.limited_by,
      excess_kg,
    }
  }

  PlainPlan {
    ..plan,
    steady_speed_kmh: rows.filter_map(it => it.speed_kmh).min(),
    slowings: rows.filter_map(it => PlainSlowing {
      section: it.section,
      speed_kmh: try it.speed_kmh,
      limited_by: try it.limited_by,
      shed_kg: it.shed_kg,
    }),
  }
}
