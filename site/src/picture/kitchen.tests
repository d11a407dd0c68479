import test_tabs { BrowserTab, TestColor, wait }
import ../country/atlas { atlas }
import ../country/people { world }
import ../country/places { Place }
import ../rules/family { Tolley }
import ../rules/ground { point }
import ../rules/life { Life }
import ../testing/aims { aims_of }
import ../testing/branches { nights_of }
import ../testing/page { open_at, open_night, pass_hour }
import ../testing/pixels { picture_at, rgb }

// What a reader may look for at moonset, with the words for it, and the color at one spot of it.
table Sight       | words: Str                  | x: Int | y: Int | color: (Int, Int, Int) {
  bell_on_dresser | "the bell on the dresser"   | -52    | -39    | (226, 185, 85)
  bell_on_ewe     | "It is back on Duchess"     | -39    | -10    | (226, 185, 85)
  jar_held_up     | "holds it up to the lamp"   | 38     | -58    | (207, 230, 245)
  jar_in_sock     | "a jar in a sock"           | 42     | -29    | (209, 52, 47)
  jar_pouring     | "pouring pond water"        | -17    | -36    | (207, 230, 245)
  jar_on_table    | "two inches of water"       | -8     | -32    | (207, 230, 245)
  kit_sitting     | "his chin on the table"     | -22    | -17    | (81, 101, 138)
  mushrooms       | "mushrooms in the pan"      | -11    | -35    | (255, 250, 240)
  pan             | "mushrooms in the pan"      | -11    | -28    | (93, 97, 112)
  note            | "the note under the teapot" | 4      | -25    | (255, 243, 196)
  bag_on_knees    | "the bag on her knees"      | 18     | -29    | (138, 63, 53)
  bag_behind_door | "the bag behind the door"   | -91    | -12    | (138, 63, 53)
  ida_sitting     | "Ida is in her chair"       | 18     | -21    | (63, 125, 107)
}

fn shows(tab: BrowserTab, sight: Sight) -> Bool {
  rgb(picture_at(tab, 8).color_of(point(sight.x, sight.y))) == sight.color
}

test "Ida is drawn sitting, with her bag on her knees or behind the door" with test_tabs {
  pump_lane = open_at(8, aims: [none, none, atlas.streets[0].middle()])
  expect shows(pump_lane, :ida_sitting) and shows(pump_lane, :bag_on_knees)
  expect shows(pump_lane, :bell_on_dresser)
  pump_lane.close()

  pass = open_at(8, aims: [none, none, none, Place.pass.at()])
  expect shows(pass, :ida_sitting) and shows(pass, :bag_behind_door)
  expect not shows(pass, :bag_on_knees)
}

test "the jar is drawn in its sock, and the mushrooms in a pan" with test_tabs {
  butt = open_at(8, aims: [point(118, 16)])
  expect shows(butt, :jar_in_sock)
  butt.close()

  knoll = open_at(8, aims: [none, none, Place.knoll.at()])
  expect shows(knoll, :mushrooms) and shows(knoll, :pan)
}

// Someone's ending, and any earlier word that the bell has gone back on the ewe.
fn words_of(life: Life) -> Text {
  earlier = life.plan.stops.filter(stop => stop.closely.contains(Sight.bell_on_ewe.words))
  (earlier + [life.now]).map(stop => stop.closely).join(" ").replace("\n", " ")
}

test "at each of the Tolleys' endings, the picture shows just what the words say" with test_tabs {
  set_time_limit(2m)
  var seen = Set<Text>()
  for night in nights_of(each(Tolley.all).detail) {
    if seen.has(night.lives[0].now.closely) { continue }
    seen.add(night.lives[0].now.closely)

    tolleys = world.moonrise.after(aims_of(night), world.roads).lives[..Tolley.all.size]
    words = tolleys.map(words_of).join(" ")
    tab = open_at(8, aims: aims_of(night))
    expect Sight.all.filter(it => shows(tab, it))
      == Sight.all.filter(it => words.contains(it.words))
    tab.close()
  }
}

// This fails for a new ending until the table above says how it's drawn.
test "no ending speaks of a thing or a seat that isn't looked for in the picture" {
  things = [" bell", " jar", " bag", " note ", " mushroom", " chair", " stool", " sit", " sat "]
  absences = ["no bell", "chair is empty"]
  for night in nights_of(each(Tolley.all).detail) {
    words = words_of(night.lives[0])
    sights = Sight.all.filter(it => words.contains(it.words))
    for thing in things.filter(it => words.contains(it)) {
      expect sights.any(it => "{it.name.replace("_", " ")} {it.words}".contains(thing.trim()))
        or absences.any(it => it.contains(thing.trim()) and words.contains(it))
    }
  }
}

test "the Tolleys can be seen in their kitchen only while the moon is low" with test_tabs {
  tab = open_night()
  (picture, ida) = (picture_at(tab, 0), point(26, -20))
  wait(2s)

  // This is the green of Ida's dress.
  expect picture.color_of(ida) == TestColor { r: 63, g: 125, b: 107, a: 255 }
  pass_hour(tab)
  wait(4s)
  expect picture.color_of(ida).a < 255
}

test "the kitchen has its roof on until the moon has set" with test_tabs {
  for hour in [1, 7, 8] {
    tab = open_at(hour)
    expect (picture_at(tab, hour).color_of(point(26, -12)).a == 255) == (hour == 8)
    tab.close()
  }
}

test "the kitchen at moonset shows who and what came home" with test_tabs {
  wool = (243, 238, 226)
  dress = (63, 125, 107)
  (lane, floor, chair) = (point(-117, 106), point(-55, -10), point(26, -20))
  dark = picture_at(open_at(8), 8)
  expect rgb(dark.color_of(lane)) == wool and rgb(dark.color_of(floor)) != wool
  expect rgb(dark.color_of(chair)) != dress
  dark.tab.close()

  // Joss is shown the hoofprints, and Ida her mended strap.
  lit = picture_at(open_at(8, aims: [point(-58, 92), none, point(2700, 480)]), 8)
  expect rgb(lit.color_of(lane)) != wool and rgb(lit.color_of(floor)) == wool
  expect rgb(lit.color_of(chair)) == dress
}
