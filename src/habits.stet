// What each musician does with their evening, if they're left to it.
import random { Rng }
import ./arena { Haunt }
import ./band { band_size }

pub type Want = own_room | coffee | haunt(Haunt)

// `stay` is counted from when they get there.
pub data Habit { want: Want, stay: Duration }

// A musician goes round these for ever, starting in their own room.
pub type Routine = [Habit; 3]

// One routine for each member. One of them never touches coffee, and so has two haunts.
pub fn generate(edit rng: Rng) -> List<Routine> {
  abstainer = rng.below(band_size)
  var routines = List<Routine>()
  for member in 0..band_size {
    haunts = rng.sample(Haunt.all, 2)
    var outings = [
      habit(:haunt(haunts[0]), edit rng),
      habit(if member == abstainer { :haunt(haunts[1]) } else { :coffee }, edit rng),
    ]

    rng.shuffle(edit outings)
    routines.push([habit(:own_room, edit rng), outings[0], outings[1]])
  }

  routines
}

table minutes(want: Want) -> (Int, Int) {
  :own_room => (6, 16)
  :coffee   => (4, 6)
  :haunt(_) => (7, 12)
}

fn habit(want: Want, edit rng: Rng) -> Habit {
  (least, most) = minutes(want)
  Habit { want, stay: 1m * rng.between(least, most) }
}

test "a routine has three different places, and four of the five drink coffee" (seed: u32) {
  var rng = random.new(seed)
  routines = generate(edit rng)
  expect routines.all(routine => routine[0].want is :own_room)
  expect routines.all(routine => Set.of(routine.map(each => each.want)).size == 3)
  expect routines.count(routine => routine.any(each => each.want is :coffee)) == 4
}
