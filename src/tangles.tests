// Trucks of the model that are cabled and set at random, and sheets with flaws of their own.
// slips.tests has the trucks and the mistakes that are ordinary.
import random { Rng }
import ./model { Truck, Wish }

// Sets this many settings at random. One may be drawn twice, or be given the choice that it had.
pub fn scrambled(edit rng: Rng, take truck: Truck, count: Int) -> Truck {
  for _ in 0..count {
    setting = model.pick(edit rng, truck.settings.keys())
    truck.settings[setting] = model.pick(edit rng, model.choices(setting))
  }

  truck
}

// The ways that a sheet can ask for what no settings can give.
pub type Flaw =
  | misspelled_row
  | misspelled_input  // on all of its rows, so that its sounds keep their picture row
  | other_sound
  | other_delay
  | no_tolerance

// Draws a truck and a sheet that it keeps. Then it gives some of the rows these flaws, and
// scrambles up to nine settings. Returns none if the truck records nothing but loops.
pub fn draw(edit rng: Rng, has_pictures: Bool, flaws: [Flaw]) -> (Truck, List<Wish>)? {
  var intended = model.random_truck(edit rng)
  if has_pictures { intended = model.with_pictures(edit rng, intended) }
  var wishes = intended.wishes(rng.below(4))
  if has_pictures { wishes = intended.with_picture_rows(edit rng, wishes) }
  if wishes.is_empty() { return none }
  add_flaws(edit rng, edit wishes, flaws)
  (scrambled(edit rng, intended, rng.below(10)), wishes)
}

fn add_flaws(edit rng: Rng, edit wishes: List<Wish>, flaws: [Flaw]) {
  // Only three of the twelve names are a truck's inputs.
  misspelled: Text? = if flaws.has(:misspelled_input) { "V.i{rng.below(12)}" } else { none }
  for edit wish in wishes {
    if wish.input == misspelled { wish.input += "x" }
    if wish.channel == model.picture { continue }
    if flaws.has(:misspelled_row) and rng.below(8) == 0 { wish.input += "x" }
    if flaws.has(:other_sound) and rng.below(8) == 0 {
      wish.sound = model.pick(edit rng, model.sounds.values())
    }

    if flaws.has(:other_delay) and rng.below(8) == 0 { wish.delay = rng.below(20) }
    if flaws.has(:no_tolerance) and rng.below(4) == 0 { wish.tolerance = 0 }
  }
}
