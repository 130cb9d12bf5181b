// A load's run over a whole route: where it has to slow, and which loads would do better.
import format
import json { Json }
import ./answer { Cause }
import ./figures { Section, SpeedKmh, Train }
import ./pace { crawl_kmh, Slowing }
import ./payload

pub data Run { steady_speed_kmh: SpeedKmh, slowings: List<Slowing> }
pub data Refusal { weakest_section: Text, limited_by: Cause, excess_kg: Int }

pub type Outcome = usable(Run) | unusable(Refusal)
pub Outcome is Json { tag = :member("status") }

// Each payload is none if no load qualifies, not even 0.
pub data Plan is Json { outcome: format.Flat<Outcome>, max_payload_kg: Int?, free_payload_kg: Int? }

pub fn over(sections: [Section], train: Train) -> Plan {
  require not sections.is_empty()

  // The section that allows least at a crawl is also the one that a load exceeds most.
  weakest = payload.weakest(sections, train.wagon, crawl_kmh)
  outcome: Outcome = match pace.over(sections[weakest.index], train) {
    :overloaded(overload) => :unusable(Refusal {
      weakest_section: overload.section,
      limited_by: overload.limited_by,
      excess_kg: overload.excess_kg,
    })
    :full_speed | :slowed(_) => :usable(run(sections, train))
  }

  Plan {
    outcome: format.Flat(outcome),
    max_payload_kg: weakest.allowance.payload_kg(),
    free_payload_kg: free_payload(sections, train),
  }
}

fn run(sections: [Section], train: Train) -> Run {
  slowings = sections.filter_map(section => pace.over(section, train).slowing())
  steady_speed_kmh = slowings.min_by(slowing => slowing.speed_kmh)?.speed_kmh else train.top_kmh
  Run { steady_speed_kmh, slowings }
}

// The greatest load that every section allows at its open speed.
fn free_payload(sections: [Section], train: Train) -> Int? {
  var least_kg: Int? = none
  for section in sections {
    speed = pace.open_speed(section, train.top_kmh)
    kg = try payload.allowance(section, train.wagon, speed).payload_kg()
    least_kg = min(least_kg else kg, kg)
  }

  least_kg
}
