// The hills, woods and fields that fill the gaps between the roads. No rule depends on them.
import random { Rng }
import ../rules/ground { Point, point }
import ./atlas { atlas, is_clear_of }
import ./curves { near, smooth, wander }
import ./places { Place, Valley }

// Something that stands on the ground, with its foot at `at`.
pub data Mound { at: Point, size: Int }

fn Mound.covers(self, spot: Point, margin: Int) -> Bool {
  (spot.x - @at.x).abs() < @size * 3 / 4 + margin
    and -@size * 2 / 3 - margin < spot.y - @at.y < 100 + margin
}

pub data Field { corners: List<Point>, crop: Int }

pub data Scenery {
  coast: List<Point>,
  railway: List<Point>,
  hills: List<Mound> = [],
  trees: List<Mound> = [],
  fields: List<Field> = [],
}

pub const scenery = grow()

const field_size = 400

fn grow() -> Scenery {
  var rng = random.new(2)
  coast = smooth(wander(wander(places.coast, edit rng), edit rng), 160)
  var land = Scenery { coast, railway: smooth(places.railway, 160) }

  // Nothing may stand on a road, a river, a house or a meadow.
  taken = atlas.roads.steps.map(step => step.at)
    + atlas.rivers.flat_map(river => river)
    + land.railway
    + atlas.houses.map(house => house.at.moved(0, -70))
    + Valley.all.flat_map(it => [
      it.mere().moved(-170, 0),
      it.mere().moved(170, 0),
      it.meadow().moved(130, 150),
    ])
    + [
      places.chapel,
      places.chapel.moved(0, -150),
      places.tarn.moved(-170, 0),
      places.tarn.moved(170, 0),
      places.halt,
      point(0, -170),
      point(-170, -230),
    ]
  by_x = taken.sorted_by(spot => spot.x)
  land.raise_hills(by_x, edit rng)
  land.plant_woods(by_x, edit rng)
  land.hedge_fields(edit rng)
  land
}

// As `is_clear_of`, but quicker, for points that are sorted from west to east.
fn is_free(spot: Point, distance: Int, taken: [Point]) -> Bool {
  from = taken.partition_point(it => it.x < spot.x - distance)
  to = taken.partition_point(it => it.x <= spot.x + distance)
  is_clear_of(spot, distance, taken[from..to])
}

// Points in rows over the whole country, each a little out of place.
fn scatter(spacing: Int, edit rng: Rng) -> List<Point> {
  var spots = List<Point>()
  for y in -12000..9000 by spacing {
    for x in -15000..16000 by spacing { spots.push(near(point(x, y), spacing * 2 / 5, edit rng)) }
  }

  spots
}

// A smooth, patchy number from about -2 to 2, which makes things grow in clumps.
fn patchiness(spot: Point, size: F64) -> F64 {
  (x, y) = (F64(spot.x) / size, F64(spot.y) / size)
  (x + 1.7 * (0.8 * y).sin()).sin() + (1.3 * y + 1.9 * (0.6 * x + 1.0).cos()).sin()
}

const shore = smooth(places.coast, 600)

fn is_inland(spot: Point, distance: Int) -> Bool {
  nearest = shore.min_by(it => (it.x - spot.x).abs()) else panic("there is a coast")
  spot.y < nearest.y and is_clear_of(spot, distance, shore)
}

const greens = Valley.all.map(valley => valley.green())

fn from_a_green(spot: Point) -> Int {
  greens.map(green => green.distance(spot)).min() else panic("there are valleys")
}

fn Scenery.raise_hills(edit self, taken: [Point], edit rng: Rng) {
  for at in scatter(680, edit rng) {
    size = 380 + rng.below(240) + min(from_a_green(at) / 22, 260)
    is_high_ground = from_a_green(at) > 2050 and patchiness(at, 1900.0) > -1.3
    if is_high_ground
        and is_inland(at, 1300)
        and is_free(at.moved(0, -size / 5), size * 4 / 5, taken) {
      @hills.push(Mound { at, size })
    }
  }

  fell = Place.fell.at()
  for (east, south) in [(-560, -330), (60, -260), (-950, 60)] {
    @hills.push(Mound { at: fell.moved(east, south), size: 560 })
  }

  // Further hills are painted first.
  @hills.sort_by(hill => hill.at.y)
}

fn Scenery.plant_woods(edit self, taken: [Point], edit rng: Rng) {
  for at in scatter(175, edit rng) {
    is_wood = patchiness(at, 820.0) > 0.95 and from_a_green(at) < 6500
    is_hedgerow = rng.below(100)
      < (if at.distance(point(0, 0)) < 900 { 70 } else if from_a_green(at) < 2300 { 11 } else { 0 })
    size = (if is_wood { 66 } else { 44 }) + rng.below(26)
    if (is_wood or is_hedgerow)
        and is_free(at.moved(0, -size), size + 85, taken)
        and is_inland(at, 600)
        and @hills.all(hill => not hill.covers(at, 0)) {
      @trees.push(Mound { at, size })
    }
  }

  orchard = Place.hives.at()
  for (east, south) in [(-190, -130), (-50, -190), (-260, 30), (150, 20), (-140, 180), (40, 190)] {
    @trees.push(Mound { at: orchard.moved(east, south), size: 42 })
  }

  @trees.push(Mound { at: Place.oak.at().moved(-45, -10), size: 76 })
  @trees.push(Mound { at: Place.thorn.at().moved(-30, -10), size: 40 })
}

// Fields share their corners, so a corner's place depends only on its column and row.
fn field_corner(column: Int, row: Int) -> Point {
  var rng = random.new(column * 1000 + row)
  near(point(column * field_size + row * 70, row * field_size - column * 50), 105, edit rng)
}

fn Scenery.hedge_fields(edit self, edit rng: Rng) {
  homes = atlas.houses.map(house => house.at)
  for row in -20..24 {
    for column in -24..34 {
      corners = [(0, 0), (1, 0), (1, 1), (0, 1)].map(
        ((east, south)) => field_corner(column + east, row + south)
      )
      middle = corners[0].toward(corners[2], 1, 2)
      is_farmed = from_a_green(middle) < 1900 + rng.below(700)
        and is_clear_of(middle, 620, Valley.all.map(it => it.fell()))
      if is_farmed
          and is_clear_of(middle, 330, homes)
          and is_inland(middle, 700)
          and @hills.all(hill => not hill.covers(middle, 330)) {
        @fields.push(Field { corners, crop: rng.below(4) })
      }
    }
  }
}
