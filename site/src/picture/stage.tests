import test_tabs { css, wait }
import ../rules/ground { point }
import ../testing/page { open_night, pass_hour, shine }
import ../testing/pixels { picture_at, unchanged }

with test_tabs

test "the picture draws back from the house as the moon rises" {
  tab = open_night()
  wait(2s)
  before = tab.color_at(css("#land"), 300.0, 300.0)
  pass_hour(tab)
  wait(4s)
  expect tab.color_at(css("#land"), 300.0, 300.0) != before
}

test "with reduced motion the picture holds still, and arrives at once" {
  tab = open_night()
  tab.set_reduced_motion(true)
  shine(tab, ["nowhere", "nowhere"])
  wait(1s)
  picture = picture_at(tab, 2)
  expect picture.color_of(point(180, -1080)) == unchanged
  clouds = List.filled_by(5, i => picture.color_of(point(400 * i, -2000)))
  wait(15s)
  expect List.filled_by(5, i => picture.color_of(point(400 * i, -2000))) == clouds
}
