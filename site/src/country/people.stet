// Everybody in the country, as they are at moonrise.
import random
import ../rules/errand { Errand }
import ../rules/held { Detail }
import ../rules/life { Life, Person }
import ../rules/night { Night }
import ../rules/plan { Plan }
import ../rules/roads { Roads }
import ../tales/tales
import ./atlas { House, atlas }
import ./errands
import ./homes

// The first eight belong to Pump Lane and the two houses that the tales visit. Each of them takes
// a plain s in the plural.
const surnames = words("""
  Tolley Dunnock Sallow Oke Pardew Garland Larkin Winter Ambler Bagshaw Brindle Catchpole Cobb
  Dimmock Fairweather Fallow Gosling Hale Hatherley Inchbald Jessop Kettle Lovell Maybury Nuttall
  Orchard Peploe Quill Rudd Sparrow Tapp Underhill Varley Wick Yeo Thackray Minchin Loder Hobday
  """)

const first_names = words("""
  Ada Alf Annie Arthur Bess Bram Cicely Clem Dinah Dot Edgar Elsie Enoch Flo Frank George Grace
  Hetty Hugh Isaac Ivy Jem Jude Kezia Lettie Luke Mabel Matty Ned Nell Olive Percy Polly Reuben
  Rose Sam Silas Susan Tilda Tom Una Walter Win
  """)

fn words(text: Str) -> List<Text> { text.words().list().map(word => "{word}") }

pub fn surname(house: Int) -> Str { surnames[house % surnames.size] }

// The first name of whoever carries a detail.
pub fn first_name(detail: Detail) -> Text {
  world.moonrise.lives[detail.owner].person.name.cut(' ').0
}

// `roads` are the atlas's, with the few footsteps that lead to each stranger's own spot.
pub data World { roads: Roads, moonrise: Night }

pub const world = populate()

fn populate() -> World {
  var rng = random.new(4), roads = copy atlas.roads, lives = List<Life>()
  for tale in tales.all() {
    add(edit lives, tale.first_name, atlas.houses[tale.house], tale.plan)
  }

  for house in atlas.houses {
    // The tales say just who lives in these three, so no stranger moves in.
    if [homes.tolleys, homes.larkins, homes.winters].has(house.address.house) { continue }
    for name in rng.sample(first_names, 2 + rng.below(3)) {
      (plan, errand) = errands.stranger(house, edit roads, edit rng)
      add(edit lives, name, house, plan, errand: errand)
    }
  }

  // The tales speak of these four, so they have to be in the counts.
  for (name, house) in [
    ("Hester", homes.larkins),
    ("Maud", homes.larkins),
    ("Lucy", homes.winters),
    ("Owen", homes.winters),
  ] {
    add(edit lives, name, atlas.houses[house], errands.sit_up(atlas.houses[house]))
  }

  World { roads, moonrise: Night(lives) }
}

fn add(
  edit lives: List<Life>,
  given_name: Str,
  house: House,
  take plan: Plan,
  errand: Errand? = none,
) {
  name = "{given_name} {surname(house.address.house)}"
  lives.push(Life(Person { id: lives.size, name, home: house.address, errand }, plan))
}
