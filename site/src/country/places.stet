// The parts of the country that were put down by hand. The rest is grown around them.
import ../rules/ground { Point, point }

pub table Valley | title: Str   | x: Int | y: Int | streets: Str {
  withydale      | "Withydale"  | 1150   | 300    | "Pump Lane,Chapel Row,Smithy Bank,Mill Street"
  coldwater      | "Coldwater"  | 6100   | 1100   | "Station Road,Tanner’s Row,Goose Street,The Butts"
  harle          | "High Harle" | 3300   | -3900  | "Slate Row,Top Street,Quarry Lane"
  owlcombe       | "Owlcombe"   | -3900  | -3700  | "Holly Walk,Sawpit Lane,The Hollow"
  merrow         | "Merrow"     | -4400  | 2300   | "Osier Lane,Long Causeway,Duck Street,Malt Row"
  saltmouth      | "Saltmouth"  | 1500   | 5500   | "Net Street,Capstan Row,Chandler’s Way,The Strand"
  ember          | "Far Ember"  | 8600   | -4000  | "Kiln Lane,Beacon Row,Last Street"
}

// Every valley has a green, a mere, a hay meadow and a fell.
pub fn Valley.green(self) -> Point { point(@x, @y) }
pub fn Valley.mere(self) -> Point { @green().moved(-450, 1500) }
pub fn Valley.meadow(self) -> Point { @green().moved(1250, 1200) }
pub fn Valley.fell(self) -> Point { @green().moved(-1400, -2000) }

// The places that the stories need. Each is joined to the nearest footstep laid before it.
pub table Place   | x: Int | y: Int | is_indoors: Bool {
  garden_path     | -62    | 58     | false
  doorstep        | -72    | 12     | false
  water_butt      | 108    | 24     | false
  by_the_door     | -72    | -6     | true
  stool           | -32    | -6     | true
  far_chair       | 26     | -6     | true
  stove_chair     | 54     | -6     | true
  loft            | 0      | -96    | true
  pump            | -235   | 262    | false
  lane_top        | 215    | -520   | false
  lane_foot       | -25    | 560    | false
  fold            | 180    | -1080  | false
  fell            | -250   | -1700  | false
  thorn           | -620   | -1850  | false
  tarn            | 620    | -2720  | false
  knoll_foot      | -820   | 330    | false
  knoll           | -1130  | 130    | false
  mushroom_field  | -1000  | 760    | false
  orchard_gate    | -120   | 1050   | false
  hives           | -330   | 1370   | false
  mere_side       | 420    | 1640   | false
  mere_jetty      | 900    | 1630   | false
  bridge          | 760    | 250    | false
  oak             | 1090   | 400    | false
  green           | 1230   | 380    | false
  chapel_gate     | 2080   | -930   | false
  chapel_yard     | 2260   | -1020  | false
  her_gate        | 2380   | 330    | false
  her_kitchen     | 2380   | 270    | true
  valley_end      | 2900   | 520    | false
  pass            | 4000   | 620    | false
  platform        | 6650   | 2900   | false
  carriage        | 6650   | 2990   | true
  harle_road      | 3550   | -2100  | false
  harle_farm_gate | 4650   | -2950  | false
  harle_farm      | 4650   | -3010  | true
}

pub fn Place.at(self) -> Point { point(@x, @y) }

pub const chapel = point(2130, -1130)
pub const tarn = point(900, -2800)

pub const halt = point(6380, 2930)

const green = Valley.withydale.green()

pub const withydale_streets: List<List<Point>> = [
  [green, Place.bridge.at(), point(300, 190), point(0, 135), point(-300, 190), point(-640, 300)],
  [green, point(1300, -200), point(1650, -620), Place.chapel_gate.at()],
  [green, point(1700, 420), point(2200, 400), Place.valley_end.at()],
  [green, point(1280, 750), point(1240, 1150), point(1400, 1600)],
]

pub const withydale_tracks: List<List<Point>> = [
  [point(200, 170), point(190, -150), Place.lane_top.at(), point(110, -800), Place.fold.at()],
  [point(-10, 135), point(10, 330), Place.lane_foot.at(), Place.orchard_gate.at()],
  [point(-640, 300), Place.knoll_foot.at(), point(-1010, 280), Place.knoll.at()],
]

// The ways out of the valley.
pub const withydale_roads: List<List<Point>> = [
  [Place.valley_end.at(), point(3400, 380), Place.pass.at()],
  [Place.chapel_gate.at(), point(2600, -900), point(3250, -1350), Place.harle_road.at()],
  [point(-640, 300), point(-1200, 520), point(-2200, 300)],
]

pub const rivers: List<List<Point>> = [
  [
    tarn,
    point(720, -1200),
    point(780, 0),
    point(720, 900),
    Valley.withydale.mere(),
    point(1000, 3500),
    point(1050, 5300),
    Valley.saltmouth.mere(),
    point(1200, 8600),
  ],
  [
    point(2700, -7500), point(2900, -4000), Valley.harle.mere(), point(4600, -1400), point(5700, 0),
    point(5700, 1200), Valley.coldwater.mere(), point(5900, 4400), point(6800, 6600),
  ],
  [
    point(-4900, -7600), point(-4300, -3800), Valley.owlcombe.mere(), point(-5000, 0),
    point(-4800, 2300), Valley.merrow.mere(), point(-4200, 6000), point(-4500, 9000),
  ],
  [
    point(7700, -7600), point(8200, -4000), Valley.ember.mere(), point(9800, -1200),
    point(12900, 300),
  ],
]

// The sea lies to the south and east of this line.
pub const coast: List<Point> = [
  point(-26000, 9500), point(-15000, 7600), point(-8000, 8300), point(-2500, 7700),
  point(1500, 7900), point(4200, 7300), point(6000, 5800), point(8600, 5400), point(10500, 3400),
  point(12100, -400), point(12600, -5000), point(15000, -9000), point(16000, -22000),
]

pub const railway: List<Point> = [
  point(-26000, 3500), point(-11000, 5400), point(-3000, 4700), point(2800, 3350),
  point(5600, 3090), point(6700, 3030), point(7800, 2800), point(9600, 500), point(10900, -4500),
  point(11200, -22000),
]
