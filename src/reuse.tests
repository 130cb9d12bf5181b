import ./figures { Sections, Train }

// The cache keeps an answer as JSON, and the prover can't show that a `Flat` reads back.
test "an answer comes back from JSON as it was" (
  sections: Sections,
  wagon: Wagon,
  speed: SpeedKmh,
) {
  dated = DatedAnswer {
    answer: format.Flat(answer.over(sections, wagon, speed)),
    route_revision: 1,
    computed_at: Moment.epoch(),
  }

  expect json.decode<DatedAnswer>(json.encode(dated)) == dated
}

test "a plan comes back from JSON as it was" (sections: Sections, train: Train) {
  dated = DatedPlan {
    plan: format.Flat(run_plan.over(sections, train)),
    route_revision: 1,
    computed_at: Moment.epoch(),
  }

  expect json.decode<DatedPlan>(json.encode(dated)) == dated
}
