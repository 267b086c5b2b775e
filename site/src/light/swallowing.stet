// Where an eaten animal is drawn. It flies from where it was caught to its seat in the chart, and
// then slides down into its eater's belly, where it stays.
import ../chart { Band }
import ../rules/animal { Animal }
import ../rules/contest { Contest }
import ../rules/eel { Eel, Meal }
import ../rules/mouth { Mouth }
import ../rules/quirks { quirks_of }
import ../rules/species { Species }
import ../rules/vector { Vector }

const belly_joints = 9.0

// One gulp on its way down. `meal` is none once it's all in the belly.
pub type Swallow { eel: Eel, mouth: Mouth, meal: Meal?, bands: List<Band> }

pub fn Swallow.of(contest: Contest, number: Size) -> Swallow {
  gulp = contest.sea.gulps[number]
  eel = contest.entrants[Int(gulp.eater)].eel
  Swallow {
    eel,
    mouth: gulp.mouth,
    meal: if eel.jaw is :digesting(meal) and meal.gulp == number { meal } else { none },
    bands: Species.all.map(species => chart.band_of(species, gulp.haul)),
  }
}

pub fn Swallow.place(self, id: Int, animal: Animal) -> Vector {
  meal = @meal else return @place_in_belly(id)
  (_, lateness) = quirks_of(id + 1)
  progress = ((F64(meal.ms) - 150.0 - 400.0 * lateness) / 650.0).clamp(0.0, 1.0)
  seat = @mouth.center + @bands[Int(animal.traits.species)].seat(id) * @eel.bulge()
  sorted = animal.motion.position.toward(seat, progress * progress * (3.0 - 2.0 * progress))

  // It goes down by way of the throat.
  dive = (meal.deflation() * 2.0 - lateness).clamp(0.0, 1.0)
  sorted.toward(@eel.spine[0].toward(@place_in_belly(id), dive * dive), dive)
}

// This goes from 0 while the catch is in the mouth to 1 when it's in the belly.
pub fn Swallow.depth(self) -> F64 { @meal?.deflation() else 1.0 }

fn Swallow.place_in_belly(self, id: Int) -> Vector {
  (along, across) = quirks_of(id)
  joint = (along * belly_joints).to_int_clamped()
  (from, to) = (@eel.spine[joint], @eel.spine[joint + 1])
  sideways = (to - from).quarter_turn() * (across - 0.5) * (2.6 - 1.6 * along)
  from.toward(to, along * belly_joints - F64(joint)) + sideways
}
