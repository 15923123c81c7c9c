// The creatures who come looking for a room.
import random { Rng }

// Sizes are in tiles, and `tolerance` is what a typical one can stand.
pub table Species | plural: Str | points: Int | least: Int | most: Int | tolerance: Int {
  bear            | "bears"     | 8           | 2000       | 4000      | 30
  person          | "people"    | 5           | 800        | 1800      | 55
  cat             | "cats"      | 3           | 300        | 700       | 100
  beetle          | "beetles"   | 1           | 60         | 260       | 180
}

// `size` is the number of tiles that it needs, and `tolerance` is the most tilt that it can stand.
pub data Creature {
  name: Text,
  species: Species,
  size: Int,
  tolerance: Int,
  has_hammock: Bool = false,
}

// No floor is steeper than this.
const upside_down = 180

pub fn Creature.has_tilt_limit(self) -> Bool { @tolerance < upside_down }

pub fn Creature.in_hammock(self) -> Creature {
  claim result.has_hammock and result.tolerance >= 180
  claim result.name == @name and result.species == @species and result.size == @size

  Creature { ..self, tolerance: upside_down, has_hammock: true }
}

fn names(species: Species) -> Text {
  match species {
    :bear => "Bruno Ursula Bjorn Honey Orson Bramble Mishka Hazel Barley Truffle Nanook Maple"
    :person => "Ada Theo Imani Hugo Noor Emmy Kenji Rosa Omar Hypatia Milo Priya Lars Wren Mei"
      + " Otto Sofia Idris Theano Tomas"
    :cat => "Miso Pickle Tansy Soot Olive Noodle Fig Pepper Mochi Juno Biscuit Clove Ziggy Velvet"
      + " Ginger Smudge Nutmeg Tuna Waffle Pesto Mitten Saffron Cosmo Toffee"
    :beetle => "Dot Pip Speck Tick Button Crumb Jot Nib Bead Poppy Iota Fleck Lentil Sequin Tack"
      + " Midge Caper Rivet Sesame Dab Whit Pixel Sprig Mote Pebble Dime Zip Acorn"
  }
}

// Everyone who may come to a town, in order. The first is a bear, for the first house.
pub fn gather_crowd(edit rng: Rng, count: Int) -> List<Creature> {
  claim every creature in result { not creature.has_hammock }

  var crowd = List<Creature>()
  for place in 0..count {
    species = Species.all.get(place) else pick_species(edit rng, place)
    crowd.push(Creature {
      name: nth_name(species, crowd.count(other => other.species == species)),
      species,
      size: species.least + (species.most - species.least) * rng.below(11) / 10,
      tolerance: species.tolerance + (if species == :beetle { 0 } else { 5 * rng.below(7) - 15 }),
    })
  }

  crowd
}

// The large ones mostly come early, while there are still large rooms to be had.
fn pick_species(edit rng: Rng, place: Int) -> Species {
  lateness = min(place + max(place - 16, 0), 60)
  roll = rng.below(70) + lateness
  if roll < 30 { :bear } else if roll < 60 { :person } else if roll < 82 { :cat } else { :beetle }
}

// Once the names have run out, they're used again with a number.
fn nth_name(species: Species, n: Int) -> Text {
  all = names(species)
  choices = all.split(' ').list()
  (name, round) = (choices[n % choices.size], n / choices.size)
  if round == 0 { "{name}" } else { "{name} {round + 1}" }
}

test "no two creatures share a name, and each is the size of its species" {
  var rng = random.new(each(0..5))
  crowd = gather_crowd(edit rng, 130)
  expect Set.of(crowd.map(creature => creature.name)).size == 130
  expect crowd.all(creature => creature.species.least <= creature.size <= creature.species.most)
  expect crowd[0].species == :bear
}
