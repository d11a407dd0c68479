import test_tabs { css }
import ../testing/page { open_night, pass_hour, shine, text_of }

with test_tabs

test "three details can be held, and a fourth only by letting one go" {
  tab = open_night()
  expect text_of(tab, ".room") == "I have room for three." and not tab.is_visible("a fiddle")
  for thing in ["a jam jar", "a sheep’s bell", "a black ribbon"] { tab.click(thing) }
  expect text_of(tab, ".room") == "My hands are full. I can let go of one to take another."
  expect tab.is_disabled("a railway ticket")

  pass_hour(tab)
  expect tab.is_disabled("a fiddle")
  tab.click("a sheep’s bell")
  tab.click("a fiddle")
  pass_hour(tab)
  expect text_of(tab, ".glimpse h4") == "A jam jar | A black ribbon | A fiddle"
  expect tab.count(css(".details button")) == 0
}

test "what was left in the kitchen at nine can't be picked up through the roof at ten" {
  tab = open_night()
  tab.click("a jam jar")
  shine(tab, ["the gate"])
  expect text_of(tab, ".details button") == "a jam jar | a matchbox | a fiddle | a midwife’s watch"

  // What she did carry up can be put down by mistake, and taken again.
  tab.click("a jam jar")
  tab.reload()
  tab.click("a jam jar")
  expect text_of(tab, ".glimpse h4") == "A jam jar"
}

test "from high up, only those who carry a held detail are ever named" {
  set_time_limit(2m)
  tab = open_night()
  tab.click("a railway ticket")
  for place in [
    "the doorstep", "the Dunnocks’", "nowhere", "the pass", "Withydale", "the fell", "Pump Lane",
  ] {
    shine(tab, [place])
    tab.click(css(".chooser button:first-child"))
    screen = tab.screen()
    expect screen.contains("Ida")
    for name in ["Joss", "Kit", "Nan", "Wilf", "Ezra", "Martha"] {
      expect not screen.contains(name)
    }
  }
}

test "a held detail says when the light will find its owner, and what it showed them" {
  tab = open_night()
  tab.click("a sheep’s bell")
  tab.click("the doorstep")
  expect text_of(tab, ".forecast").ends_with("reach two people’s paths, Joss’s among them.")
  tab.click("the water butt")
  expect text_of(tab, ".forecast").ends_with("reach one person’s path.")
  tab.click("the gate")
  expect text_of(tab, ".forecast").ends_with("reach one person’s path: Joss’s.")

  pass_hour(tab)
  expect text_of(tab, ".why").starts_with("My light showed Joss a line of small")
  expect text_of(tab, ".glimpse p:last-child")
    .starts_with("Joss finds a wisp of wool on the bridge.")
  pass_hour(tab)
  expect tab.count(css(".why")) == 0
}

test "someone who turns twice is given each reason in its own hour" {
  set_time_limit(2m)
  tab = open_night()
  tab.click("a sheep’s bell")
  shine(tab, ["the gate"])
  expect text_of(tab, ".why").starts_with("My light showed Joss a line of small")
  shine(tab, ["nowhere", "nowhere", "nowhere", "Withydale"])
  expect text_of(tab, ".why").starts_with("Joss had been telling himself that it was too dark")
  expect text_of(tab, ".glimpse p:last-child").starts_with("Duchess is lying on the newest grave")
}

test "a moon who holds nothing is told so" {
  tab = open_night()
  shine(tab, ["nowhere", "nowhere"])
  expect text_of(tab, ".details p") == "Nothing. I came up empty-handed."
}
