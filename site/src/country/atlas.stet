// The map of the country. It's the same every night.
import math { tau }
import random { Rng }
import ../rules/ground { Point, point }
import ../rules/life { Address }
import ../rules/roads { Roads, StepId }
import ./curves { bearing, beyond, near, smooth, wander }
import ./places { Place, Valley }

pub data Street { name: Text, valley: Valley, line: List<Point> }

// `at` is the middle of the foot of the front wall, and `inside` is a footstep under the roof.
pub data House { address: Address, at: Point, inside: StepId }

// A road as it's drawn.
pub data Way { line: List<Point>, width: Int }

pub data Atlas {
  roads: Roads,
  rivers: List<List<Point>>,
  ways: List<Way> = [],
  streets: List<Street> = [],
  houses: List<House> = [],
  places: List<StepId> = [],
}

pub const atlas = survey()

pub fn Atlas.step(self, place: Place) -> StepId { @places[Int(place)] }
pub fn Way.is_public(self) -> Bool { @width == street_width }
pub fn Street.middle(self) -> Point { @line[@line.size * 3 / 5] }

const street_width = 44
const track_width = 24
const houses_to_a_street = 5

// The first is the house with the kitchen.
const pump_lane_houses = [
  point(0, 0), point(-390, 70), point(430, 90), point(-10, -350), point(410, -300),
  point(170, 470),
]

fn survey() -> Atlas {
  var rng = random.new(9)
  rivers = places.rivers.map(corners => smooth(wander(corners, edit rng), 90))
  var map = Atlas { roads: Roads(Valley.withydale.green()), rivers }
  map.lay_withydale()
  for valley in Valley.all[1..] { map.lay_valley(valley, edit rng) }
  for valley in Valley.all {
    for spot in [valley.mere().moved(0, -210), valley.meadow(), valley.fell()] {
      map.lay_way(wander([map.roads.at(map.nearest(spot)), spot], edit rng), track_width, 55)
    }
  }

  for place in Place.all { map.places.push(map.lay_place(place)) }
  map.settle_pump_lane()
  map.add_outlying_house("Smithy Bank", :her_kitchen)
  map.add_outlying_house("Quarry Lane", :harle_farm)
  for street in 1..map.streets.size { map.settle(street, edit rng) }
  map
}

// The nearest footstep that's out of doors.
pub fn Atlas.nearest(self, spot: Point) -> StepId {
  var best = 0, least = Int.max_value()
  for step in @roads.steps {
    distance = step.at.squared_distance(spot)
    if distance < least and not step.is_indoors {
      best = step.id
      least = distance
    }
  }

  best
}

// Lays a road through these corners, starting from the footstep nearest to the first.
fn Atlas.lay_way(edit self, corners: [Point], width: Int, stride: Int) {
  var step = @nearest(corners[0])
  line = smooth([@roads.at(step)] + corners[1..], stride)
  for spot in line[1..] { step = @roads.lay(step, spot, 2 * stride) }
  @ways.push(Way { line, width })
}

fn Atlas.lay_street(edit self, valley: Valley, corners: [Point], stride: Int) {
  name = valley.streets.split(',').list()[@streets.count(street => street.valley == valley)]
  @lay_way(corners, street_width, stride)
  @streets.push(Street { name, valley, line: @ways[@ways.size - 1].line })
}

fn Atlas.lay_withydale(edit self) {
  for corners in places.withydale_streets { @lay_street(:withydale, corners, 24) }
  for corners in places.withydale_tracks { @lay_way(corners, track_width, 24) }
  for corners in places.withydale_roads { @lay_way(corners, street_width, 70) }
}

// A road comes from the nearest part of the map, and the streets fan out from where it arrives.
fn Atlas.lay_valley(edit self, valley: Valley, edit rng: Rng) {
  green = valley.green()
  from = @roads.at(@nearest(green))
  @lay_way(wander([from, green], edit rng), street_width, 70)

  count = valley.streets.split(',').list().size
  for n in 1..=count {
    angle = bearing(green, from) + tau * F64(n) / F64(count + 1)
    @lay_street(
      valley,
      wander([green, near(beyond(green, angle, 1350), 90, edit rng)], edit rng),
      70,
    )
  }
}

// Footsteps are closer together near the kitchen, where the light can be small.
fn stride_at(spot: Point) -> Int { (spot.distance(point(0, 0)) / 16).clamp(11, 70) }

fn Atlas.lay_place(edit self, place: Place) -> StepId {
  // Around the kitchen, the nearest footstep may be on the other side of a wall.
  from = match place {
    :water_butt | :by_the_door => @step(:doorstep)
    :stool => @step(:by_the_door)
    :far_chair | :loft => @step(:stool)
    :stove_chair => @step(:far_chair)
    else => @nearest(place.at())
  }

  @roads.lay(from, place.at(), stride_at(place.at()), is_indoors: place.is_indoors)
}

fn Atlas.add_house(edit self, street: Int, at: Point, inside: StepId) {
  address = Address { valley: Int(@streets[street].valley), street, house: @houses.size }
  @houses.push(House { address, at, inside })
}

// A house that one of the tales visits.
fn Atlas.add_outlying_house(edit self, street_name: Str, inside: Place) {
  street = @streets.find_where(it => it.name == street_name) else panic("no such street")
  @add_house(street, inside.at().moved(0, 10), @step(inside))
}

fn Atlas.build_house(edit self, street: Int, at: Point, gate: StepId) {
  path = [@roads.at(gate), at.moved(0, 44), at.moved(0, 10)]
  corner = @roads.lay(gate, path[1], stride_at(at))
  doorstep = @roads.lay(corner, path[2], stride_at(at))
  @ways.push(Way { line: path, width: 14 })
  @add_house(street, at, @roads.lay(doorstep, at.moved(0, -10), 20, is_indoors: true))
}

fn Atlas.settle_pump_lane(edit self) {
  gate = @roads.path(@step(:garden_path), 0).first_where(step => step.at.y > 130)
  path = [
    gate?.at else panic("the garden joins the lane"),
    Place.garden_path.at(),
    Place.doorstep.at(),
  ]
  @ways.push(Way { line: path, width: 14 })
  @add_house(0, pump_lane_houses[0], @step(:loft))
  for at in pump_lane_houses[1..] { @build_house(0, at, @nearest(at.moved(0, 90))) }
}

// Tries plots on both sides of a street, from the green outward, until it has enough houses.
fn Atlas.settle(edit self, street: Int, edit rng: Rng) {
  line = copy @streets[street].line
  var built = 0
  for i in 3..line.size {
    for side in [-0.25, 0.25] {
      angle = bearing(line[i - 1], line[i]) + tau * side
      at = near(beyond(line[i], angle, 165), 20, edit rng).moved(0, 40)
      if built < houses_to_a_street and @has_room_at(at) {
        @build_house(street, at, @nearest(line[i]))
        built += 1
      }
    }
  }
}

fn Atlas.has_room_at(self, at: Point) -> Bool {
  middle = at.moved(0, -40)
  is_clear_of(at, 260, @houses.map(house => house.at) + [places.chapel])
    and is_clear_of(middle, 400, Valley.all.map(it => it.green()))
    and is_clear_of(middle, 420, Valley.all.map(it => it.mere()))
    and @rivers.all(river => is_clear_of(middle, 170, river))
    and @ways.all(way => is_clear_of(middle, 115, way.line))
}

pub fn is_clear_of(spot: Point, distance: Int, others: [Point]) -> Bool {
  others.all(other => other.squared_distance(spot) > distance * distance)
}
