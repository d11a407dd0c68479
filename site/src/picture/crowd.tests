import test_tabs { TestColor, css, wait }
import ../country/people { world }
import ../rules/ground { point }
import ../testing/aims { night_at }
import ../testing/page { open_at, open_night, text_of }
import ../testing/pixels {
  Picture, changed, for_dark, for_light, mark_color, picture_at, unchanged,
}
import ../testing/wishers { wishers }
import ./camera { altitude_of }
import ./scene { scene_of }

with test_tabs

// What a mark looks like to someone who can't tell the colors apart.
type Outline = star | square | round

// How much of a pixel is a mark's color, and not its dark edge. It's 0 for a window or a footstep.
fn share_of(color: TestColor, pixel: TestColor) -> F64 {
  share = F64(pixel.g - 20) / F64(color.g - 20)
  is_blend = F64(pixel.r - 16).is_near(share * F64(color.r - 16), 12.0)
    and F64(pixel.b - 46).is_near(share * F64(color.b - 46), 12.0)
  if pixel.a == 255 and is_blend { share } else { 0.0 }
}

// A mark is only a few pixels wide, so this goes by whether its color gathers in five
// directions from its middle, or in four, or in none.
fn outline_at(picture: Picture, color: TestColor, x: F64, y: F64) -> Outline {
  var rays = List<(F64, F64)>()
  for down in -6..=6 {
    for across in -6..=6 {
      (left, top) = (x.floor() + 0.5 + F64(across), y.floor() + 0.5 + F64(down))
      (east, south) = (left - x, top - y)
      share = share_of(color, picture.color_at(left, top))
      rays.push((south.atan2(east), share * (east * east + south * south)))
    }
  }

  [five, four] = [5.0, 4.0].map(points => {
    along = rays.sum(((angle, weight)) => weight * (points * angle).cos())
    along.hypot(rays.sum(((angle, weight)) => weight * (points * angle).sin()))
      / rays.sum(it => it.1)
  }) else panic("there are two")

  if five > 0.3 { :star } else if four > 0.15 { :square } else { :round }
}

test "a wish for light is a green star, one for the dark a violet square, and anyone else a dot" {
  set_time_limit(3m)
  (hour, window) = each((2, (1280, 800)), (2, (390, 800)), (4, (1280, 800)))
  tab = open_at(hour, window: window)
  picture = picture_at(tab, hour)
  night = night_at(hour)
  camera = Camera(altitude_of(night.height()), picture.width, picture.height)
  marks = scene_of(night, none, world.roads).walkers.filter_map(walker => {
    (x, y) = try middle_of(camera, walker, 0.0)
    (x, y, mark_color(walker.id, hour, wishers([])))
  })

  for (color, shape) in [
    (for_light, Outline.star),
    (for_dark, Outline.square),
    (unchanged, Outline.round),
  ] {
    (x, y, _) = marks.first_where(((x, y, it)) => {
      it == color
        and (x - picture.width / 2.0).hypot(y - picture.height / 2.0) < 0.9 * picture.sight()
        and marks.count(other => (other.0 - x).hypot(other.1 - y) < 14.0) == 1
    }) else panic("somebody of each kind stands alone")

    expect picture.color_at(x, y) == color and outline_at(picture, color, x, y) == shape
  }
}

test "at ten, the wishes of those who are about to set out stand side by side at their doors" {
  set_time_limit(2m)
  tab = open_at(1, window: each((1280, 800), (390, 800)))
  picture = picture_at(tab, 1)
  doors: List<List<TestColor>> = [[], [for_light, for_light], [], [], [], [for_dark]]
  for house, colors in doors {
    (x, y) = picture.pixel_of(world.roads.at(atlas.houses[house].inside))
    var row = List<TestColor>()
    for across in 0..40 {
      color = picture.color_at(x + F64(across), y + 2.0)
      if color != row.last() { row.push(color) }
    }

    expect row.filter(it => it == for_light or it == for_dark) == colors
  }
}

test "someone who is near enough to be a figure has their wish over their head" {
  set_time_limit(2m)
  tab = open_at(1)
  picture = picture_at(tab, 1)
  tab.set_frame_rate(20)
  wait(2s)
  tab.click(css("#onward"))

  // One of the Garlands comes down the garden path, so a line along it meets a square and a figure.
  (x, y) = picture.pixel_of(atlas.houses[5].at)
  expect List.filled(8, 50ms).any(frame => {
    wait(frame)
    column = List.filled_by(70, down => picture.color_at(x, y - 40.0 + F64(down)))
    tops = List.filled_by(69, i => column[i] != for_dark and column[i + 1] == for_dark)
    tops.count(it => it) >= 2 and column.count(it => it == for_dark) > 25
  })
}

test "the footsteps in the light are drawn white, and those outside it aren't" {
  tab = open_night()
  (picture, step) = (picture_at(tab, 0), point(108, 24))
  wait(3s)
  expect picture.color_of(step).b < 200
  tab.click("the water butt")
  wait(3s)
  expect picture.color_of(step) == TestColor { r: 255, g: 255, b: 255, a: 255 }
  tab.click("the gate")
  wait(3s)
  expect picture.color_of(step).b < 200
}

test "the Tolleys' window goes dark when they have all gone out" {
  window = point(-18, -30)
  expect picture_at(open_at(2), 2).color_of(window).r > 200
  expect picture_at(open_at(6), 6).color_of(window).r < 120
}

test "while the hour goes by, whoever is lit is seen to take their new way" {
  tab = open_at(2)
  tab.set_reduced_motion(true)
  tab.click("the fell")
  tab.click(css("#onward"))
  wait(3s)

  // Joss has gone to the thorn tree, and not to the fell.
  expect text_of(tab, "h2") == "Eleven o’clock"
  expect picture_at(tab, 2).color_of(point(-620, -1850)) == changed
}
