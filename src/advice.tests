// Compares whole reports with the model, on trucks that are cabled and set at random.
import random
import ./checks {
  check_advice, check_count, check_listing, check_missing_cables, check_paths, check_promises,
  check_references, report_on,
}
import ./tangles

test "paths match the model, and any part of the advice does what it says" (seed: u64) {
  var rng = random.new(seed)
  flaws: List<tangles.Flaw> = [:misspelled_row, :other_sound, :other_delay]
  for _ in 0..5 {
    var (truck, wishes) = tangles.draw(edit rng, has_pictures: false, flaws: flaws) else continue
    if rng.below(2) == 0 { truck.spares = [] }
    text = report_on(truck, wishes)
    check_paths(truck, wishes, text)
    check_advice(truck, wishes, text)
    check_references(truck, text)
    check_count(truck, wishes, text)
    check_missing_cables(truck, wishes, text)
  }
}

test "with pictures, paths match the model, and any part of the advice does what it says" (
  seed: u64,
) {
  var rng = random.new(seed)
  flaws: List<tangles.Flaw> = [:misspelled_input, :other_sound, :no_tolerance]
  for _ in 0..5 {
    (truck, wishes) = tangles.draw(edit rng, has_pictures: true, flaws: flaws) else continue
    text = report_on(truck, wishes, if rng.below(4) == 0 { rng.below(2000) } else { usual_work })
    check_paths(truck, wishes, text)
    check_promises(truck, wishes, text)
    check_advice(truck, wishes, text)
    check_listing(truck, wishes, text)
    check_references(truck, text)
    check_count(truck, wishes, text)
    check_missing_cables(truck, wishes, text)
  }
}
