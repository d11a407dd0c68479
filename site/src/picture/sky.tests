import test_tabs { wait }
import ../rules/ground { point }
import ../testing/page { open_at }
import ../testing/pixels { picture_at }

test "from every height above the kitchen, the light is drawn as wide as it falls" with test_tabs {
  set_time_limit(2m)
  for (hour, place, x, y, radius) in [
    (1, "the lane top", 215, -520, 120),
    (2, "the mere", 700, 1800, 480),
    (3, "the pass", 4000, 620, 1400),
    (4, "Owlcombe", -3900, -3700, 2800),
  ] {
    tab = open_at(hour)
    tab.click(place)
    wait(3s)
    picture = picture_at(tab, hour)
    expect picture.color_of(point(x + radius * 80 / 100, y)).a < 110
    expect picture.color_of(point(x + radius * 115 / 100, y)).a > 150
    tab.close()
  }
}
