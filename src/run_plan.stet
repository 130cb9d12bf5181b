// A load's run over a whole route: where it has to slow, and which loads would do better.
import format
import json { Json }
import ./answer
import ./figures { Section, SpeedKmh, Train }
import ./pace { crawl_kmh, Overload, Slowing }
import ./payload

pub data Run { steady_speed_kmh: SpeedKmh, slowings: List<Slowing> }

pub type Outcome = usable(Run) | unusable(Overload)
pub Outcome is Json { tag = :member("status") }

// Each payload is none if no load qualifies, not even 0.
pub data Plan is Json { outcome: format.Flat<Outcome>, max_payload_kg: Int?, free_payload_kg: Int? }

// The slowings are those of the route's sections, in order, so src/pace.stet's claims hold of them.
// The steady speed is the lowest planned speed.
spec fn Run.is_true_of(self, sections: [Section], train: Train) -> Bool {
  @slowings == sections.filter_map(section => pace.over(section, train).slowing())
    and (every section in sections { pace.over(section, train).kmh(train) >= @steady_speed_kmh })
    and (any section in sections { pace.over(section, train).kmh(train) == @steady_speed_kmh })
}

// It's the overload of the section at `index`. No section is exceeded by more than that one, and
// each one before it is exceeded by less.
spec fn is_worst(overload: Overload, sections: [Section], index: Size, train: Train) -> Bool {
  fitting_kg = train.load_kg - overload.excess_kg
  index < sections.size
    and pace.over(sections[index], train) == :overloaded(overload)
    and (every section in sections { payload.allows(section, train.wagon, 1, fitting_kg) })
    and (every i in 0..index { payload.allows(sections[i], train.wagon, 1, fitting_kg + 1) })
}

spec fn runs_freely(sections: [Section], train: Train, load_kg: Int) -> Bool {
  every section in sections {
    payload.allows(section, train.wagon, pace.open_speed(section, train.top_kmh), load_kg)
  }
}

spec fn is_free_payload(sections: [Section], train: Train, payload_kg: Int?) -> Bool {
  match payload_kg {
    some(kg) =>
      kg >= 0 and runs_freely(sections, train, kg) and not runs_freely(sections, train, kg + 1)
    none => not runs_freely(sections, train, 0)
  }
}

pub fn over(sections: [Section], train: Train) -> Plan {
  require not sections.is_empty()
  claim never panics

  // It's usable exactly when every section has a planned speed.
  claim (result.outcome.value is :usable(_))
    == every section in sections { pace.over(section, train) is not :overloaded(_) }

  claim match result.outcome.value {
    :usable(usable) => usable.is_true_of(sections, train)
    :unusable(overload) =>
      is_worst(overload, sections, payload.weakest(sections, train.wagon, 1).index, train)
  }

  claim if result.max_payload_kg is some(kg) { kg >= 0 }
  claim is_free_payload(sections, train, result.free_payload_kg)

  // The section that allows least at a crawl is also the one that a load exceeds most.
  weakest = payload.weakest(sections, train.wagon, crawl_kmh)
  outcome: Outcome = match pace.over(sections[weakest.index], train) {
    :overloaded(overload) => :unusable(overload)
    :full_speed | :slowed(_) => :usable(run(sections, train))
  }

  Plan {
    outcome: format.Flat(outcome),
    max_payload_kg: weakest.allowance.payload_kg(),
    free_payload_kg: free_payload(sections, train),
  }
}

fn run(sections: [Section], train: Train) -> Run {
  claim if not sections.is_empty()
      and every section in sections { pace.over(section, train) is not :overloaded(_) } {
    result.is_true_of(sections, train)
  }

  slowings = sections.filter_map(section => pace.over(section, train).slowing())
  steady_speed_kmh = slowings.min_by(slowing => slowing.speed_kmh)?.speed_kmh else train.top_kmh
  Run { steady_speed_kmh, slowings }
}

// The greatest load that every section allows at its open speed.
fn free_payload(sections: [Section], train: Train) -> Int? {
  claim if not sections.is_empty() { is_free_payload(sections, train, result) }

  var least_kg: Int? = none
  for at, section in sections {
    invariant (least_kg is none) == (at == 0)
    invariant if at > 0 { is_free_payload(sections[..at], train, least_kg) }

    speed = pace.open_speed(section, train.top_kmh)
    kg = try payload.allowance(section, train.wagon, speed).payload_kg()
    least_kg = min(least_kg else kg, kg)
  }

  least_kg
}

// A load's plan is usable exactly when it's at most `max_payload_kg`, whichever load that was given
// for.
pub proof fn max_payload_is_greatest_usable(sections: [Section], asked: Train, other: Train) {
  require not sections.is_empty() and other.wagon == asked.wagon

  claim (over(sections, other).outcome.value is :usable(_))
    == (over(sections, asked).max_payload_kg is some(kg) and other.load_kg <= kg)
}

// At any speed up to the train's, the payload answer takes the load exactly when the plan is usable
// and steady at that speed or above.
pub proof fn agrees_with_answer(sections: [Section], train: Train, speed: SpeedKmh) {
  require not sections.is_empty() and speed <= train.top_kmh

  claim (answer.over(sections, train.wagon, speed).verdict.value.payload_kg is some(kg)
      and kg >= train.load_kg)
    == (over(sections, train).outcome.value is :usable(usable) and speed <= usable.steady_speed_kmh)
}

// A lighter load keeps a usable plan usable, and never lowers its steady speed.
pub proof fn lighter_stays_usable(sections: [Section], heavy: Train, light: Train) {
  require not sections.is_empty() and light.load_kg <= heavy.load_kg
  require light.wagon == heavy.wagon and light.top_kmh == heavy.top_kmh

  claim if over(sections, heavy).outcome.value is :usable(heavy_run) {
    over(sections, light).outcome.value is :usable(light_run)
      and light_run.steady_speed_kmh >= heavy_run.steady_speed_kmh
  }

  if over(sections, heavy).outcome.value is :usable(heavy_run) {
    agrees_with_answer(sections, heavy, heavy_run.steady_speed_kmh)
    agrees_with_answer(sections, light, heavy_run.steady_speed_kmh)
  }
}
