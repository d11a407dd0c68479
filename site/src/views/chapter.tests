import test_tabs { css }
import ../country/people { world }
import ../rules/ground { Point }
import ../rules/held { Detail }
import ../testing/aims { aim_named, aims_at }
import ../testing/page { open_at, open_night, pass_hour, shine, text_of }
import ../testing/sentences { new_plans_in, numbers_in }
import ../testing/wishers { wishers }

with test_tabs

test "the prose draws back from people to households, streets and valleys, and returns" {
  set_time_limit(2m)
  tab = open_night()
  expect tab.has_text(css(".talk"), "The hens need grit")

  lane: List<Text> = [
    "The Tolleys", "The Dunnocks", "The Sallows", "The Okes", "The Pardews", "The Garlands",
  ]
  valley: List<Text> = ["Pump Lane", "Chapel Row", "Smithy Bank", "Mill Street"]
  valleys: List<Text> = ["Withydale", "Coldwater", "High Harle"]
  hours: List<List<Text>> = [lane, valley, valleys, ["The country"], valleys, valley, lane]
  onward = [
    "Rise to ten o’clock", "Rise to eleven o’clock", "Rise to midnight", "Rise to one o’clock",
    "Sink to two o’clock", "Sink to three o’clock", "Sink to four o’clock",
  ]

  for hour, names in hours {
    expect tab.is_enabled(onward[hour])
    pass_hour(tab)
    expect tab.texts(css(".summaries b")) == names
  }
}

test "at ten, two of the Tolleys are in the kitchen, and two have gone out" {
  tab = open_night()
  pass_hour(tab)
  expect tab.texts(css(".summaries p"))[0]
    == "The Tolleys, whose kitchen it is, are four. Two are sitting up, one is looking for something and one is waiting in the dark."
}

test "moonset says what the last light did, after the opening and before the endings" {
  (place, sentence) = each(
    (
      "the Sallows’",
      "I let my light fall on the Sallows’. It reached five people’s paths, but nobody changed their plans.",
    ),
    (
      "the Tolleys’",
      "I let my light fall on the Tolleys’. It reached three people’s paths, and three changed their plans. Now one means to bring Duchess home, one to carry the moon home without spilling it, and one to keep one hive back.",
    ),
    ("the Dunnocks’", "I let my light fall on the Dunnocks’. It reached nobody’s path."),
    ("nowhere", "I kept the clouds shut, and nobody changed their plans."),
  )

  tab = open_at(7)
  shine(tab, [place])
  expect text_of(tab, "h2") == "Five o’clock" and text_of(tab, ".outcome") == sentence
  expect tab.count(css(".opening + .outcome + .ending")) == 1
  tab.reload()
  expect text_of(tab, ".outcome") == sentence
}

test "each of the eight choices gets its sentence on the next page, with exact counts" {
  set_time_limit(2m)
  places = each(
    [
      "the gate", "the Okes’", "Pump Lane", "the pass", "Merrow", "Withydale", "the knoll",
      "the Tolleys’",
    ],
    ["nowhere"; 8],
  )

  tab = open_night()
  var night = copy world.moonrise, aims = List<Point?>()
  expect tab.count(css(".outcome")) == 0
  for place in places {
    aim = aim_named(night.hour(), place)
    reached = night.count_reached(night.light_on(aim), world.roads)
    before = night.lives.map(life => life.plan.purpose)
    night.pass_hour(aim, world.roads)
    aims.push(aim)
    turned = night.lives.count(life => life.plan.purpose != before[life.person.id])

    shine(tab, [place])
    said = text_of(tab, ".outcome")
    expect said.starts_with(
      if aim is none { "I kept the clouds shut" } else { "I let my light fall on {place}." }
    )
    lit = wishers(aims).filter(it => it.lit == aims.size - 1)
    granted = lit.count(it => it.trade.wants_light)
    expect numbers_in(said.cut_text(" Now ").0).map(it => it.0)
      == [reached, turned, granted, lit.size - granted].filter(it => it > 0)
    expect new_plans_in(said).sum(it => it.0) == turned
  }
}

test "the next page says what those who were turned now mean to do" {
  set_time_limit(3m)
  (held, earlier, hour, place, ending) = each(
    (
      List<Detail>(),
      List<(Int, Str)>(),
      6,
      "Chapel Row",
      "three changed their plans. It granted two wishes, and spoiled one. Now two mean to dance on the green, and one to pull up and look at the moon.",
    ),
    ([], [], 1, "the Garlands’", "and spoiled one. Now one means to pull up and look at the moon."),
    (
      [:bell, :jar],
      [],
      0,
      "the doorstep",
      "two changed their plans. Now one means to follow the hoofprints, as far as the chapel gate; and one to keep the moon hidden until morning.",
    ),
    (
      [],
      [(1, "the Garlands’")],
      6,
      "the hay meadow",
      "four people’s paths, and three changed their plans. It granted three wishes, and spoiled none. Now three mean to mow by moonlight.",
    ),
    (
      [:jar, :ribbon],
      [],
      6,
      "Pump Lane",
      "eleven people’s paths, and four changed their plans. It granted one wish, and spoiled one. Now one means to carry the moon home without spilling it, one to dance on the green, one to keep one hive back, and one to pull up and look at the moon.",
    ),
    (
      [:bell],
      [],
      7,
      "the lane top",
      "three people’s paths, and one changed their plans. Now one means to bring Duchess home.",
    ),
    // The same light on Pump Lane turns Kit and Nan, but this time the moon has lost them.
    (
      [],
      [],
      6,
      "Pump Lane",
      " Now one means to dance on the green, one to pull up and look at the moon, and two have plans that I can’t make out from here.",
    ),
    // At one o'clock she knows only the plan of someone she holds.
    (
      [:ribbon],
      [],
      4,
      "Withydale",
      " Now one means to tell the bees, and thirty-five have plans that I can’t make out from here.",
    ),
  )

  tab = open_at(hour, aims: aims_at(earlier), held: held)
  shine(tab, [place])
  expect text_of(tab, ".outcome").ends_with(ending)
  expect tab.count(css(".outcome + .ending")) == if hour == 7 { 1 } else { 0 }
  tab.reload()
  expect text_of(tab, ".outcome").ends_with(ending)
}

test "a detail that is put down at ten takes its owner's new plan with it" {
  tab = open_night()
  for thing in ["a sheep’s bell", "a jam jar"] { tab.click(thing) }
  shine(tab, ["the doorstep"])
  tab.click("a sheep’s bell")
  expect text_of(tab, ".outcome").ends_with(
    " Now one means to keep the moon hidden until morning, and one has a plan that I can’t make out from here."
  )
}

test "with no light all night, each hour says who is wishing, and what for only from low down" {
  set_time_limit(2m)
  tab = open_night()
  expect tab.count(css(".wishes")) == 0
  for counts in [
    "five are wishing for my light: four to find a stray and one to mow. One is wishing for the dark, to keep a cart horse from staring at me.",
    "nineteen are wishing for my light: ten to find a stray, seven to mow and two to dance. Seven are wishing for the dark: four to catch eels and three to keep a cart horse from staring at me.",
    "thirty-eight are wishing for my light. Twenty-two are wishing for the dark.",
    "fifty-nine are wishing for my light. Forty are wishing for the dark.",
    "twenty-one are wishing for my light. Fourteen are wishing for the dark.",
    "seven are wishing for my light: three to mow, two to find a stray and two to dance. Four are wishing for the dark: two to catch eels and two to keep a cart horse from staring at me.",
    "Nobody who lives in the lane is wishing any more.",
  ] {
    pass_hour(tab)
    expect text_of(tab, ".summaries + .wishes").ends_with(" {counts}")
  }

  pass_hour(tab)
  expect tab.count(css(".wishes")) == 0
}

test "those whom the light has turned are no longer wishing" {
  set_time_limit(2m)
  midnight = open_at(3, aims: aims_at([(2, "Mill Street")]))
  expect text_of(midnight, ".wishes")
    .ends_with(" thirty-two are wishing for my light. Nineteen are wishing for the dark.")
  midnight.close()

  three = open_at(6, aims: aims_at([(4, "Withydale")]))
  expect text_of(three, ".wishes").ends_with(" Nobody who lives here is wishing now.")
}
