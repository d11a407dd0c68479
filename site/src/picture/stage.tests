import test_tabs { TestColor, css, wait }
import ../helpers { open_night, pass_hour, pixel_of, text_of }

with test_tabs

test "the picture draws back from the house as the moon rises" {
  tab = open_night()
  wait(2s)
  before = tab.color_at(css("#land"), 300.0, 300.0)
  pass_hour(tab)
  wait(4s)
  expect tab.color_at(css("#land"), 300.0, 300.0) != before
}

test "the light is dragged over the picture, and clears the dark only where it is" {
  tab = open_night()
  (gate_x, gate_y) = pixel_of(tab, -58, 92)
  (butt_x, butt_y) = pixel_of(tab, 118, 16)
  tab.point_at(css("#sky"), gate_x, gate_y)
  tab.pointer_down()
  expect text_of(tab, ".forecast").contains("on the gate")
  tab.point_at(css("#sky"), butt_x, butt_y)
  tab.pointer_up()
  tab.point_at(css("#sky"), gate_x, gate_y)
  wait(3s)
  expect text_of(tab, ".forecast").contains("on the water butt")
  expect tab.color_at(css("#sky"), butt_x + 25.0, butt_y).a < 110
  expect tab.color_at(css("#sky"), gate_x + 25.0, gate_y).a > 150
}

test "the footsteps in the light are drawn white, and those outside it aren't" {
  tab = open_night()
  (x, y) = pixel_of(tab, 108, 24)
  wait(3s)
  expect tab.color_at(css("#sky"), x, y).b < 200
  tab.click("the water butt")
  wait(3s)
  expect tab.color_at(css("#sky"), x, y) == TestColor { r: 255, g: 255, b: 255, a: 255 }
  tab.click("the gate")
  wait(3s)
  expect tab.color_at(css("#sky"), x, y).b < 200
}

test "the Tolleys can be seen in their kitchen only while the moon is low" {
  tab = open_night()
  (x, y) = pixel_of(tab, 26, -20)
  wait(2s)

  // This is the green of Ida's dress.
  expect tab.color_at(css("#sky"), x, y) == TestColor { r: 63, g: 125, b: 107, a: 255 }
  pass_hour(tab)
  wait(4s)
  expect tab.color_at(css("#sky"), x, y).a < 255
}
