import test_tabs { css }
import ../helpers { open_bookmark, open_night, pass_hour, shine, text_of }

with test_tabs

test "with the clouds shut all night, everybody does what they meant to" {
  set_time_limit(2m)
  tab = open_night()
  for _ in 0..8 { pass_hour(tab) }
  expect text_of(tab, "h2") == "Five o’clock" and tab.count(css(".chooser")) == 0
  expect text_of(tab, ".ending h3").lower_ascii() == "joss | nan | ida | kit"
  expect text_of(tab, ".ticket .cause")
    == "Nothing that I did changed Ida’s plan, which was to slip away to the three o’clock train."
  expect text_of(tab, ".ticket .scene").starts_with("Ida’s chair is empty.")
  expect text_of(tab, ".total").contains("not one had a change of plan")
  expect text_of(tab, ".lost").contains("a matchbox, a fiddle and a midwife’s watch")
}

test "the morning ties each change of heart to the choice that caused it" {
  set_time_limit(2m)
  tab = open_night()
  shine(tab, ["the water butt"])
  tab.click("a matchbox")
  shine(tab, ["nowhere", "nowhere", "the pass"])
  at_midnight = text_of(tab, ".outcome").cut_text(", and ").1?.cut(' ').0 else ""
  shine(tab, ["Withydale", "nowhere", "nowhere", "nowhere"])

  expect text_of(tab, ".ticket .cause").lower_ascii()
    == "at midnight, looking at three valleys, i let my light fall on the pass. {at_midnight} people changed their plans, and ida was one."
  expect text_of(tab, ".ticket .scene").starts_with("Ida is in her chair, cutting bread")

  // Kit was turned twice.
  kit = tab.texts(css(".jar .cause"))
  expect kit[0]
    == "At nine o’clock, looking at one kitchen, I let my light fall on the water butt. One person changed their plans, and it was Kit."
  expect kit[1].starts_with("At one o’clock, looking at the whole country") and kit.size == 2
  expect text_of(tab, ".jar .scene").contains("egg cups")

  expect text_of(tab, ".matchbox .scene").starts_with("Wilf Dunnock is to be married")
  expect text_of(tab, ".lost").contains("saw a fiddle and a midwife’s watch going")

  tab.click("Rise again")
  expect text_of(tab, "h2") == "Nine o’clock" and text_of(tab, ".room") == "I have room for three."
}

test "someone who turned twice has each choice followed by its own reason" {
  // The light is on the gate at nine, and on Withydale at one.
  tab = open_bookmark(
    `{"aims":[{"x":-58,"y":92},null,null,null,{"x":1150,"y":300},null,null,null]}`
  )

  [first, first_why, second, second_why, scene] =
    tab.texts(css(".bell p")) else panic("Joss has two causes and a scene")
  expect first
    == "At nine o’clock, looking at one kitchen, I let my light fall on the gate. One person changed their plans, and it was Joss."
  expect first_why.starts_with("My light showed Joss a line of small")
  expect second.starts_with(
    "At one o’clock, looking at the whole country, I let my light fall on Withydale."
  )
  expect second_why.starts_with("Joss had been telling himself that it was too dark")
  expect scene.contains("grass stains on both knees")
}
