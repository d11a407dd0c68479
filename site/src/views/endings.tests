import test_tabs { BrowserTab, css }
import ../testing/aims { aims_at }
import ../testing/page { open_at, open_night, pass_hour, shine, text_of }
import ../testing/sentences { share_in }

with test_tabs

test "with the clouds shut all night, everybody does what they meant to" {
  set_time_limit(2m)
  tab = open_night()
  for _ in 0..8 { pass_hour(tab) }
  expect text_of(tab, "h2") == "Five o’clock" and tab.count(css(".chooser")) == 0
  expect text_of(tab, ".ending h3").lower_ascii() == "joss | nan | ida | kit"
  expect text_of(tab, ".ticket .cause")
    == "Nothing that I did changed Ida’s plan, which was to slip away to the three o’clock train."
  expect text_of(tab, ".ticket .scene").starts_with("Ida’s chair is empty.")
  expect text_of(tab, ".total").contains("not one had a change of plan")
  expect text_of(tab, ".lost").contains("a matchbox, a fiddle and a midwife’s watch")
}

test "the neighbours who were held come after the Tolleys, and the register opens at midnight" {
  set_time_limit(2m)
  tab = open_at(1)
  for thing in ["a matchbox", "a fiddle"] { tab.click(thing) }
  for _ in 1..8 { pass_hour(tab) }
  expect text_of(tab, ".forecast") == "I have no more light to give."
  expect text_of(tab, ".ending h3").lower_ascii() == "joss | nan | ida | kit | wilf | ezra"
  expect text_of(tab, ".lost").starts_with("I once saw a midwife’s watch going out into the lane.")

  tab.click("Look beneath the numbers")
  expect text_of(tab, ".register label span") == "Midnight"
  expect text_of(tab, ".entry")
    == "The country is home to three hundred and sixty-eight people. One hundred and eighty-eight are asleep and one hundred and eighty are awake."
}

test "the morning ties each change of heart to the choice that caused it" {
  set_time_limit(2m)
  tab = open_night()
  shine(tab, ["the water butt"])
  tab.click("a matchbox")
  shine(tab, ["nowhere", "nowhere", "the pass"])
  at_midnight = text_of(tab, ".outcome").cut_text(", and ").1?.cut(' ').0 else ""
  shine(tab, ["Withydale", "nowhere", "nowhere", "nowhere"])

  expect text_of(tab, ".ticket .cause").lower_ascii()
    == "at midnight, looking at three valleys, i let my light fall on the pass. {at_midnight} people changed their plans, and ida was one."
  expect text_of(tab, ".ticket .scene").starts_with("Ida is in her chair, cutting bread")

  // Kit was turned twice.
  kit = tab.texts(css(".jar .cause"))
  expect kit[0]
    == "At nine o’clock, looking at one kitchen, I let my light fall on the water butt. One person changed their plans, and it was Kit."
  expect kit[1].starts_with("At one o’clock, looking at the whole country") and kit.size == 2
  expect text_of(tab, ".jar .scene").contains("egg cups")

  expect text_of(tab, ".matchbox .scene").starts_with("Wilf Dunnock is to be married")
  expect text_of(tab, ".lost").contains("saw a fiddle and a midwife’s watch going")

  tab.click("Rise again")
  expect text_of(tab, "h2") == "Nine o’clock" and text_of(tab, ".room") == "I have room for three."
}

test "someone who turned twice has each choice followed by its own reason" {
  tab = open_at(8, aims: aims_at([(0, "the gate"), (4, "Withydale")]))
  [first, first_why, second, second_why, scene] =
    tab.texts(css(".bell p")) else panic("Joss has two causes and a scene")
  expect first
    == "At nine o’clock, looking at one kitchen, I let my light fall on the gate. One person changed their plans, and it was Joss."
  expect first_why.starts_with("My light showed Joss a line of small")
  expect second.starts_with(
    "At one o’clock, looking at the whole country, I let my light fall on Withydale."
  )
  expect second_why.starts_with("Joss had been telling himself that it was too dark")
  expect scene.contains("grass stains on both knees")
}

// How many got their wish, and out of how many, for mowing, strays, dancing, eels and carts.
fn shares(tab: BrowserTab, selector: Str) -> List<(Int, Int)> {
  tab.texts(css(selector)).map(said => share_in(said))
}

fn in_country(tab: BrowserTab) -> List<(Int, Int)> { shares(tab, ".luck h3 + p") }
fn in_withydale(tab: BrowserTab) -> List<(Int, Int)> { shares(tab, ".luck p:last-child") }

test "after a dark night, the endings are followed by the wishes, and Ida says nothing" {
  set_time_limit(2m)
  tab = open_at(8, aims: aims_at(each(List<(Int, Str)>(), [(7, "the Sallows’")].list())))
  expect tab.count(css(".ending + .luck")) == 1 and tab.count(css(".luck + .farewell")) == 1
  expect in_country(tab) == [(0, 29), (0, 27), (0, 21), (25, 25), (26, 26)]
  expect in_withydale(tab) == [(0, 7), (0, 10), (0, 2), (4, 4), (3, 3)]
  expect text_of(tab, ".hay .home")
    .starts_with("Withydale had seven mowers, and none got their wish. There is no haycock")
  expect text_of(tab, ".eels .home").starts_with(
    "Withydale had four eel fishers, and all four got their wish. There is a basket of eels"
  )
  expect not text_of(tab, ".luck").contains("Ida")
}

test "light on Mill Street at eleven leaves two of Withydale's errands at exactly half" {
  set_time_limit(2m)
  tab = open_at(2)
  shine(tab, ["Mill Street", "nowhere", "nowhere", "nowhere", "nowhere", "nowhere"])
  expect in_country(tab) == [(3, 29), (2, 27), (1, 21), (23, 25), (25, 26)]
  expect in_withydale(tab) == [(3, 7), (2, 10), (1, 2), (2, 4), (2, 3)]
  expect text_of(tab, ".stroll .home").contains("Nobody has left a paper lantern")
  expect text_of(tab, ".eels .home").contains("There is no basket of eels")
  expect text_of(tab, ".cart .home").contains("The carrier has left a parcel")

  page = text_of(tab, ".leaf")
  tab.reload()
  expect text_of(tab, ".leaf") == page
}

test "the country's luck isn't Withydale's" {
  set_time_limit(2m)
  withydale = open_at(8, aims: aims_at([(4, "Withydale")]))
  expect in_country(withydale)[4] == (14, 26) and in_withydale(withydale)[4] == (0, 3)
  withydale.close()

  coldwater = open_at(8, aims: aims_at([(3, "Coldwater")]))
  expect in_country(coldwater)[2..4] == [(5, 21), (22, 25)]
  expect in_withydale(coldwater) == [(0, 7), (0, 10), (0, 2), (4, 4), (3, 3)]
}

test "three small lights can bring Withydale luck in every errand" {
  tab = open_at(8, aims: aims_at([(2, "the hay meadow"), (5, "the fell"), (6, "Chapel Row")]))
  expect in_withydale(tab) == [(7, 7), (7, 10), (2, 2), (4, 4), (2, 3)]
}
