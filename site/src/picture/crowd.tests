import test_tabs { BrowserTab, TestColor, css, wait }
import ../country/helpers as model { wishers }
import ../country/people { world }
import ./helpers as pixels { camera_of, for_dark, for_light, open_picture }
import ./scene { scene_of }

with test_tabs

// What a mark looks like to someone who can't tell the colors apart.
type Outline = star | square | round

// Goes by how much of the box round a mark is in its solid color. Only a square fills it all.
fn outline_at(tab: BrowserTab, x: F64, y: F64, reach: Int) -> Outline {
  color = tab.color_at(css("#sky"), x, y)
  var filled = List<(Int, Int)>()
  for down in -reach..=reach {
    for across in -reach..=reach {
      pixel = tab.color_at(css("#sky"), x + F64(across), y + F64(down))
      if pixel == color { filled.push((across, down)) }
    }
  }

  box = Set.of(filled.map(it => it.0)).size * Set.of(filled.map(it => it.1)).size
  match 100 * filled.size / box {
    0..=60 => :star
    61..=99 => :round
    else => :square
  }
}

test "a wish for light is a green star, one for the dark a violet square, and anyone else a dot" {
  set_time_limit(3m)
  (hour, window) = each((2, (1280, 800)), (2, (390, 800)), (4, (1280, 800)))
  tab = open_picture(hour, [], [], window)
  camera = camera_of(tab, hour)
  night = world.moonrise.after(List.filled(hour, none), world.roads)
  marks = scene_of(night, none, world.roads).walkers.filter_map(walker => {
    (x, y) = try middle_of(camera, walker, 0.0)
    (x, y, pixels.color_of(walker.id, hour, wishers([])))
  })

  for (color, shape) in [
    (for_light, Outline.star),
    (for_dark, Outline.square),
    (pixels.unchanged, Outline.round),
  ] {
    (x, y, _) = marks.first_where(((x, y, it)) => {
      it == color
        and (x - camera.width / 2.0).hypot(y - camera.height / 2.0) < 0.9 * camera.sight()
        and marks.count(other => (other.0 - x).hypot(other.1 - y) < 14.0) == 1
    }) else panic("somebody of each kind stands alone")

    expect tab.color_at(css("#sky"), x, y) == color and outline_at(tab, x, y, 6) == shape
  }
}

test "at ten, the wishes of those who are about to set out stand side by side at their doors" {
  tab = open_picture(1, [], [], each((1280, 800), (390, 800)))
  camera = camera_of(tab, 1)
  doors: List<List<TestColor>> = [[], [for_light, for_light], [], [], [], [for_dark]]
  for house, colors in doors {
    door = world.roads.at(atlas.houses[house].inside)
    var row = List<TestColor>()
    for across in 0..40 {
      color =
        tab.color_at(css("#sky"), camera.left_of(door) + F64(across), camera.top_of(door) + 2.0)
      if color != row.last() { row.push(color) }
    }

    expect row.filter(it => it == for_light or it == for_dark) == colors
  }
}

test "someone who is near enough to be a figure has their wish over their head" {
  set_time_limit(2m)
  tab = open_picture(1, [], [], (1280, 800))
  camera = camera_of(tab, 1)
  tab.set_frame_rate(20)
  wait(2s)
  tab.click(css("#onward"))

  // One of the Garlands comes down the garden path, so a line along it meets a square and a figure.
  house = atlas.houses[5].at
  (x, y) = (camera.left_of(house), camera.top_of(house))
  expect List.filled(8, 50ms).any(frame => {
    wait(frame)
    column = List.filled_by(70, down => tab.color_at(css("#sky"), x, y - 40.0 + F64(down)))
    tops = List.filled_by(69, i => column[i] != for_dark and column[i + 1] == for_dark)
    tops.count(it => it) >= 2 and column.count(it => it == for_dark) > 25
  })
}
