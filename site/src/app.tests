import test_tabs { TestColor, css, wait }
import ./helpers { open_night, pass_hour, pixel_of, shine, text_of }

with test_tabs

test "the picture draws back from the house as the moon rises" {
  tab = open_night()
  wait(2s)
  before = tab.color_at(css("#land"), 300.0, 300.0)
  pass_hour(tab)
  wait(4s)
  expect tab.color_at(css("#land"), 300.0, 300.0) != before
}

test "the prose draws back from people to households, streets and valleys, and returns" {
  set_time_limit(2m)
  tab = open_night()
  expect tab.has_text(css(".talk"), "The hens need grit")

  lane: List<Text> = [
    "The Tolleys", "The Dunnocks", "The Sallows", "The Okes", "The Pardews", "The Garlands",
  ]
  valley: List<Text> = ["Pump Lane", "Chapel Row", "Smithy Bank", "Mill Street"]
  valleys: List<Text> = ["Withydale", "Coldwater", "High Harle"]
  hours: List<List<Text>> = [lane, valley, valleys, ["The country"], valleys, valley, lane]
  for names in hours {
    pass_hour(tab)
    expect tab.texts(css(".summaries b")) == names
  }
}

test "at ten, two of the Tolleys are in the kitchen, and two have gone out" {
  tab = open_night()
  pass_hour(tab)
  expect tab.texts(css(".summaries p"))[0]
    == "The Tolleys, whose kitchen it is, are four. Two are sitting up, one is looking for something and one is waiting in the dark."
}

test "the page says whose paths the light will reach, and afterward what it did" {
  tab = open_night()
  expect text_of(tab, ".forecast") == "The clouds are shut. Until I part them, no plan will change."
  tab.click("the chimney")
  expect text_of(tab, ".forecast") == "My light will fall on the chimney, and reach nobody’s path."
  tab.click("the doorstep")
  expect text_of(tab, ".forecast")
    == "My light will fall on the doorstep, and reach two people’s paths."
  tab.click("the gate")
  expect text_of(tab, ".forecast") == "My light will fall on the gate, and reach one person’s path."
  expect text_of(tab, ".chooser [aria-pressed=true]") == "the gate"

  pass_hour(tab)
  expect text_of(tab, ".outcome")
    == "I let my light fall on the gate. It reached one person’s path, and one changed their plans."
  expect tab.texts(css(".summaries p"))[0].ends_with("One has had a change of plan tonight.")
  expect text_of(tab, ".chooser [aria-pressed=true]") == "nowhere"
}

test "the clouds can be shut again" {
  tab = open_night()
  tab.click("the doorstep")
  shine(tab, ["nowhere"])
  expect text_of(tab, ".outcome") == "I kept the clouds shut, and nobody changed their plans."
}

test "the light is dragged over the picture, and clears the dark only where it is" {
  tab = open_night()
  (gate_x, gate_y) = pixel_of(tab, -58, 92)
  (butt_x, butt_y) = pixel_of(tab, 118, 16)
  tab.point_at(css("#sky"), gate_x, gate_y)
  tab.pointer_down()
  expect text_of(tab, ".forecast").contains("on the gate")
  tab.point_at(css("#sky"), butt_x, butt_y)
  tab.pointer_up()
  tab.point_at(css("#sky"), gate_x, gate_y)
  wait(3s)
  expect text_of(tab, ".forecast").contains("on the water butt")
  expect tab.color_at(css("#sky"), butt_x + 25.0, butt_y).a < 110
  expect tab.color_at(css("#sky"), gate_x + 25.0, gate_y).a > 150
}

test "nothing can be changed, or pressed again, while the hour goes by" {
  tab = open_night()
  tab.click("the chimney")
  tab.double_click(css("#onward"))
  expect tab.is_disabled("the gate") and tab.is_disabled("The hour goes by…")
  (x, y) = pixel_of(tab, -58, 92)
  tab.point_at(css("#sky"), x, y)
  tab.pointer_down()
  tab.pointer_up()
  wait(20s)
  expect text_of(tab, "h2") == "Ten o’clock" and tab.is_focused(css("#hour"))
  expect text_of(tab, ".outcome") == "I let my light fall on the chimney. It reached nobody’s path."
}

test "the footsteps in the light are drawn white, and those outside it aren't" {
  tab = open_night()
  (x, y) = pixel_of(tab, 108, 24)
  wait(3s)
  expect tab.color_at(css("#sky"), x, y).b < 200
  tab.click("the water butt")
  wait(3s)
  expect tab.color_at(css("#sky"), x, y) == TestColor { r: 255, g: 255, b: 255, a: 255 }
  tab.click("the gate")
  wait(3s)
  expect tab.color_at(css("#sky"), x, y).b < 200
}

test "the Tolleys can be seen in their kitchen only while the moon is low" {
  tab = open_night()
  (x, y) = pixel_of(tab, 26, -20)
  wait(2s)

  // This is the green of Ida's dress.
  expect tab.color_at(css("#sky"), x, y) == TestColor { r: 63, g: 125, b: 107, a: 255 }
  pass_hour(tab)
  wait(4s)
  expect tab.color_at(css("#sky"), x, y).a < 255
}

test "three details can be held, and a fourth only by letting one go" {
  tab = open_night()
  expect text_of(tab, ".room") == "I have room for three." and not tab.is_visible("a fiddle")
  for thing in ["a jam jar", "a sheep’s bell", "a black ribbon"] { tab.click(thing) }
  expect text_of(tab, ".room") == "My hands are full. I can let go of one to take another."
  expect tab.is_disabled("a railway ticket")

  pass_hour(tab)
  expect tab.is_disabled("a fiddle")
  tab.click("a sheep’s bell")
  tab.click("a fiddle")
  pass_hour(tab)
  expect text_of(tab, ".glimpse h4") == "A jam jar | A black ribbon | A fiddle"
  expect tab.count(css(".details button")) == 0
}

test "from high up, only those who carry a held detail are ever named" {
  set_time_limit(2m)
  tab = open_night()
  tab.click("a railway ticket")
  for place in [
    "the doorstep", "the Dunnocks’", "nowhere", "the pass", "Withydale", "the fell", "Pump Lane",
  ] {
    shine(tab, [place])
    tab.click(css(".chooser button:first-child"))
    screen = tab.screen()
    expect screen.contains("Ida")
    for name in ["Joss", "Kit", "Nan", "Wilf", "Ezra", "Martha"] {
      expect not screen.contains(name)
    }
  }
}

test "a held detail says when the light will find its owner, and what it showed them" {
  tab = open_night()
  tab.click("a sheep’s bell")
  tab.click("the doorstep")
  expect text_of(tab, ".forecast").ends_with("reach two people’s paths, Joss’s among them.")
  tab.click("the water butt")
  expect text_of(tab, ".forecast").ends_with("reach one person’s path.")
  tab.click("the gate")
  expect text_of(tab, ".forecast").ends_with("reach one person’s path: Joss’s.")

  pass_hour(tab)
  expect text_of(tab, ".why").starts_with("My light showed Joss a line of small")
  expect text_of(tab, ".glimpse p:last-child")
    .starts_with("Joss finds a wisp of wool on the bridge.")
  pass_hour(tab)
  expect tab.count(css(".why")) == 0
}

test "a moon who holds nothing is told so" {
  tab = open_night()
  shine(tab, ["nowhere", "nowhere"])
  expect text_of(tab, ".details p") == "Nothing. I came up empty-handed."
}

test "with the clouds shut all night, everybody does what they meant to" {
  set_time_limit(2m)
  tab = open_night()
  for _ in 0..8 { pass_hour(tab) }
  expect text_of(tab, "h2") == "Five o’clock" and tab.count(css(".chooser")) == 0
  expect text_of(tab, ".ending h3").lower_ascii() == "joss | nan | ida | kit"
  expect text_of(tab, ".ticket .cause")
    == "Nothing that I did changed Ida’s plan, which was to slip away to the three o’clock train."
  expect text_of(tab, ".ticket .scene").starts_with("Ida’s chair is empty.")
  expect text_of(tab, ".total").contains("not one had a change of plan")
  expect text_of(tab, ".lost").contains("a matchbox, a fiddle and a midwife’s watch")
}

test "the morning ties each change of heart to the choice that caused it" {
  set_time_limit(2m)
  tab = open_night()
  shine(tab, ["the water butt"])
  tab.click("a matchbox")
  shine(tab, ["nowhere", "nowhere", "the pass"])
  at_midnight = text_of(tab, ".outcome").cut_text(", and ").1?.cut(' ').0 else ""
  shine(tab, ["Withydale", "nowhere", "nowhere", "nowhere"])

  expect text_of(tab, ".ticket .cause").lower_ascii()
    == "at midnight, looking at three valleys, i let my light fall on the pass. {at_midnight} people changed their plans, and ida was one."
  expect text_of(tab, ".ticket .scene").starts_with("Ida is in her chair, cutting bread")

  // Kit was turned twice.
  kit = tab.texts(css(".jar .cause"))
  expect kit[0]
    == "At nine o’clock, looking at one kitchen, I let my light fall on the water butt. One person changed their plans, and it was Kit."
  expect kit[1].starts_with("At one o’clock, looking at the whole country") and kit.size == 2
  expect text_of(tab, ".jar .scene").contains("egg cups")

  expect text_of(tab, ".matchbox .scene").starts_with("Wilf Dunnock is to be married")
  expect text_of(tab, ".lost").contains("saw a fiddle and a midwife’s watch going")

  tab.click("Rise again")
  expect text_of(tab, "h2") == "Nine o’clock" and text_of(tab, ".room") == "I have room for three."
}

test "a reader who falls asleep finds their place again" {
  tab = open_night()
  tab.click("a jam jar")
  shine(tab, ["the water butt", "the pump"])
  page = text_of(tab, ".leaf")
  tab.reload()
  expect text_of(tab, ".leaf") == page and text_of(tab, "h2") == "Eleven o’clock"
}

test "starting over asks first, and stops an hour that is going by" {
  tab = open_night()
  pass_hour(tab)
  tab.click("Start over")
  tab.click("Cancel")
  expect text_of(tab, "h2") == "Ten o’clock"

  tab.click(css("#onward"))
  tab.click("Start over")
  tab.click("Go back to moonrise")
  wait(6s)
  expect text_of(tab, "h2") == "Nine o’clock" and tab.is_enabled("Rise to ten o’clock")
}

test "two tabs that pass the same hour at once pass it only once" {
  (first, second) = (open_night(), open_night())
  first.click("the gate")
  first.click(css("#onward"))
  wait(1s)
  second.click("the chimney")
  second.click(css("#onward"))
  wait(8s)
  for tab in [first, second] {
    expect text_of(tab, "h2") == "Ten o’clock" and text_of(tab, ".outcome").contains("on the gate")
    expect tab.is_enabled("Rise to eleven o’clock")
  }
}

test "a bookmark that was tampered with can't break the rules" {
  tab = open_night()
  tab.store(
    :local,
    "bookmark",
    `{"aims":[null],"held":{"details":["bell","jar","ticket","ribbon"]}}`,
  )
  tab.reload()
  expect text_of(tab, "h2") == "Nine o’clock" and tab.count(css(".glimpse")) == 0

  tab.store(:local, "bookmark", `{"aims":[{"x":9000000000000000,"y":0}]}`)
  tab.reload()
  expect text_of(tab, ".outcome")
    == "I let my light fall east of the water butt. It reached nobody’s path."
}

test "the night goes on when nothing can be saved" {
  tab = open_night()
  tab.set_storage_full(true)
  tab.click("a jam jar")
  shine(tab, ["nowhere", "nowhere"])
  expect text_of(tab, "h2") == "Eleven o’clock" and tab.count(css(".glimpse")) == 1
}

test "after moonset, the register repeats what the moon said, and shows who it was about" {
  set_time_limit(2m)
  tab = open_night()
  shine(tab, ["the gate", "nowhere"])
  pump_lane_at_eleven = tab.texts(css(".summaries p"))[0]
  for _ in 0..6 { pass_hour(tab) }

  tab.click("Look beneath the numbers")
  tab.type("Hour", "2")
  tab.click(css("[role=treeitem]", showing: "Pump Lane"))
  expect text_of(tab, ".entry") == pump_lane_at_eleven
  tab.click(css("[role=treeitem]", showing: "Joss Tolley"))
  expect text_of(tab, ".entry")
    == "Joss Tolley is waiting in the dark. Since the light at nine o’clock, the plan has been to follow the hoofprints, as far as the chapel gate."
  tab.type("Hour", "0")
  expect text_of(tab, ".entry")
    == "Joss Tolley is sitting up. The plan for tonight is to search the fell for the old ewe."
  tab.click("Close")
  expect tab.count(css(".register")) == 0
}

test "on a phone the picture is above the words, and a touch aims the light" {
  tab = open_night()
  tab.resize(390, 800)
  expect not tab.overflows_horizontally(css("html"))
    and not tab.overflows_horizontally(css(".leaf"))
  expect not tab.bounding_box(css("#sky")).overlaps(tab.bounding_box(css(".leaf")))
  (x, y) = pixel_of(tab, -58, 92)
  tab.finger_down(css("#sky"), x, y)
  tab.cancel_touch()
  tab.point_at(css("#sky"), 5.0, 5.0)
  expect text_of(tab, ".forecast").contains("on the gate")
}
