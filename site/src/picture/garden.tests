import test_tabs { BrowserTab, wait }
import ../country/people { world }
import ../testing/aims { aims_at }
import ../testing/branches { branches_of }
import ../testing/page { open_at }
import ../testing/pixels { picture_at, rgb }

// The color at one spot of each thing.
table Thing | x: Int | y: Int | color: (Int, Int, Int) {
  haycock   | 121    | 66     | (220, 185, 92)
  cheese    | -45    | 38     | (224, 154, 43)
  lantern   | -128   | 46     | (255, 233, 176)
  eels      | 28     | 40     | (201, 151, 90)
  parcel    | -98    | 44     | (192, 138, 85)
}

fn things_in(tab: BrowserTab) -> List<Thing> {
  picture = picture_at(tab, 8)
  Thing.all.filter(it => rgb(picture.color_of(point(it.x, it.y))) == it.color)
}

const luckiest: List<(Int, Str)> = [(2, "the hay meadow"), (5, "the fell"), (6, "Chapel Row")]

test "a thing is outside the kitchen just if more than half of Withydale got that wish"
    with test_tabs {
  set_time_limit(2m)
  cases: List<(List<(Int, Str)>, List<Thing>)> = [
    ([], [:eels, :parcel]),
    ([(2, "Mill Street")], [:parcel]),
    ([(4, "Withydale")], [:haycock, :cheese, :lantern]),
    ([(3, "Coldwater")], [:eels, :parcel]),
    ([(7, "the Sallows’")], [:eels, :parcel]),
  ]

  (lights, things) = each(cases)
  expect things_in(open_at(8, aims: aims_at(lights))) == things
}

test "all five can be seen at once, on a phone too, and they go when the moon rises again"
    with test_tabs {
  set_time_limit(2m)
  tab = open_at(8, aims: aims_at(luckiest), window: each((1280, 800), (390, 800)))
  expect things_in(tab) == Thing.all
  tab.click("Rise again")
  wait(2s)
  expect things_in(tab).is_empty()
}

// The house ends 3 units below its foot, and Duchess begins at 94 when she is in the lane.
test "the five keep to the garden, clear of the house, the names and the lane" with test_tabs {
  set_time_limit(2m)
  tab = open_at(8, aims: aims_at(luckiest))
  picture = picture_at(tab, 8)
  for y in [16, 88] {
    for x in -156..=156 by 2 { expect picture.color_of(point(x, y)).a < 240 }
  }

  for errand in Errand.all { expect 16 < place_of(errand).y < 88 }
}

test "however the night goes, nobody is in the garden at moonset" {
  for plan in world.moonrise.lives.flat_map(life => branches_of(life.plan)) {
    expect world.roads.steps[plan.morning.place].is_indoors
  }
}
