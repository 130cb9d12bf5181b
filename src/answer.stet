// A payload as planners are told it.
import format
import json { Json }
import ./figures { Section, SpeedKmh, StepKg, Wagon }
import ./payload { Allowance, Limit }

pub type Status = usable | unusable
pub type Cause = axle_load | metre_load | speed

// Only a usable verdict has a payload. `excess_kg` is how far the tare alone is over the limit.
pub data Verdict is Json {
  status: Status,
  payload_kg: Int? = none,
  limited_by: Cause,
  excess_kg: Int? = none,
}

// What each field of a verdict means, in terms of the section's own figures. It doesn't use `cause`
// or `verdict`, so that a slip in those makes a proof fail.
pub spec fn Verdict.is_true_of(self, section: Section, wagon: Wagon, speed: Int) -> Bool {
  limit: Limit = if @limited_by is :axle_load { :axle_load } else { :metre_load }
  match (@status, @limited_by, @payload_kg, @excess_kg) {
    (:usable, :axle_load | :metre_load, some(kg), none) => kg >= 0
      and payload.allows(section, wagon, speed, kg)
      and payload.is_at_limit(section, wagon, speed, kg, limit)
    (:unusable, :axle_load | :metre_load, none, some(excess_kg)) =>
      excess_kg > 0 and payload.is_at_limit(section, wagon, speed, -excess_kg, limit)
    (:unusable, :speed, none, none) =>
      not payload.covers(section, speed) and not payload.tare_exceeds_limit(section, wagon, speed)
    else => false
  }
}

pub table cause(limit: Limit) -> Cause {
  :axle_load  => :axle_load
  :metre_load => :metre_load
}

pub fn verdict(allowance: Allowance) -> Verdict {
  claim match allowance {
    :payload(kg, _) => result.status is :usable and result.payload_kg == kg
    else => result.status is :unusable and result.payload_kg is none
  }

  match allowance {
    :payload(kg, limit) => Verdict { status: :usable, payload_kg: kg, limited_by: cause(limit) }
    :overweight(excess_kg, limit) => Verdict {
      status: :unusable,
      limited_by: cause(limit),
      excess_kg,
    }
    :too_fast => Verdict { status: :unusable, limited_by: :speed }
  }
}

pub data Answer is Json { verdict: format.Flat<Verdict>, weakest_section: Text }

// The answer is the verdict on the weakest section, so src/payload.stet's claims hold of it.
pub fn over(sections: [Section], wagon: Wagon, speed: SpeedKmh) -> Answer {
  require not sections.is_empty()
  claim result.verdict.value == verdict(payload.weakest(sections, wagon, speed).allowance)
  claim result.weakest_section == sections[payload.weakest(sections, wagon, speed).index].name
  claim result.verdict.value.is_true_of(
    sections[payload.weakest(sections, wagon, speed).index],
    wagon,
    speed,
  )

  weakest = payload.weakest(sections, wagon, speed)
  Answer {
    verdict: format.Flat(verdict(weakest.allowance)),
    weakest_section: sections[weakest.index].name,
  }
}

// The payload in a loader's steps, if there's a payload and a step. It's rounded down even if the
// multiple above is nearer, since one kilogram more would overload the weakest section.
pub fn Answer.stepped_payload_kg(self, step_kg: StepKg?) -> Int? {
  payload_kg = try @verdict.value.payload_kg
  payload_kg - payload_kg % (try step_kg)
}

// A usable answer has a stepped payload, which is a whole number of steps, is never negative, and
// is less than one step below the payload. An unusable answer has none.
pub proof fn steps_are_whole(sections: [Section], wagon: Wagon, speed: SpeedKmh, step_kg: StepKg) {
  require not sections.is_empty()

  spec answer = over(sections, wagon, speed)
  claim match answer.stepped_payload_kg(step_kg) {
    some(kg) => answer.verdict.value.status is :usable
      and answer.verdict.value.payload_kg is some(payload_kg)
      and kg % step_kg == 0
      and 0 <= kg <= payload_kg < kg + step_kg
    none => answer.verdict.value.status is :unusable
  }
}

// The figure on a loading order never overloads any section.
pub proof fn steps_never_overload(
  sections: [Section],
  wagon: Wagon,
  speed: SpeedKmh,
  step_kg: StepKg,
) {
  require not sections.is_empty()

  claim if over(sections, wagon, speed).stepped_payload_kg(step_kg) is some(kg) {
    every section in sections { payload.allows(section, wagon, speed, kg) }
  }
}

// Lowering the speed never lowers the stepped payload either.
pub proof fn slower_never_loads_fewer_steps(
  sections: [Section],
  wagon: Wagon,
  slow: SpeedKmh,
  fast: SpeedKmh,
  step_kg: StepKg,
) {
  require not sections.is_empty() and slow <= fast

  claim if over(sections, wagon, fast).stepped_payload_kg(step_kg) is some(fast_kg) {
    over(sections, wagon, slow).stepped_payload_kg(step_kg) is some(slow_kg) and slow_kg >= fast_kg
  }

  payload.slower_never_carries_less(sections, wagon, slow, fast)
}
