import ./limits { Bound }

test "each refusal reads as a sentence" {
  step = StepOf { animation: "walk", step: 2 }
  misfiled = BreachOf { asset: "a", step: none, field: :file, reason: :not_plain }
  too_long = Reason.over(Bound { limit: :duration, most: 7 })
  slow_step = BreachOf { asset: "walk", step: 2, field: :hold_ms, reason: too_long }
  for (problem, message) in [
    (BadAssets.duplicate_name("a"), `two assets are named "a"`),
    (:bad_name("a"), `the name "a" isn't UTF-8, or has a zero byte`),
    (:bad_file("a"), `the file of "a" isn't UTF-8, or has a zero byte`),
    (:unknown_target(step), `step 2 of "walk" names an asset that doesn't exist`),
    (:wrong_kind(step), `step 2 of "walk" names an asset of another kind`),
    (:contains_itself(step), `step 2 of "walk" makes that animation contain itself`),
    (:too_large, "the block would take 4 GiB or more"),
    (:breaks_limit(misfiled), `the file of "a" isn't a plain file name`),
    (:breaks_limit(slow_step), `step 2 of "walk" goes over the duration limit of 7`),
  ] {
    expect problem.message() == message
  }
}
