import test_tabs { css }
import ../testing/aims { aims_at }
import ../testing/page { open_at, open_night, pass_hour, shine, text_of }

with test_tabs

test "after moonset, the register repeats what the moon said, and shows who it was about" {
  set_time_limit(2m)
  tab = open_night()
  shine(tab, ["the gate", "nowhere"])
  pump_lane_at_eleven = tab.texts(css(".summaries p"))[0]
  for _ in 0..6 { pass_hour(tab) }

  tab.click("Look beneath the numbers")
  tab.type("Hour", "2")
  tab.click(css("[role=treeitem]", showing: "Pump Lane"))
  expect text_of(tab, ".entry") == pump_lane_at_eleven
  tab.click(css("[role=treeitem]", showing: "Joss Tolley"))
  expect text_of(tab, ".entry")
    == "Joss Tolley is waiting in the dark. Since the light at nine o’clock, the plan has been to follow the hoofprints, as far as the chapel gate."
  tab.type("Hour", "0")
  expect text_of(tab, ".entry")
    == "Joss Tolley is sitting up. The plan for tonight is to search the fell for the old ewe."
  tab.click("Close")
  expect tab.count(css(".register")) == 0
}

test "the register opens each of the nine hours" {
  set_time_limit(2m)
  tab = open_at(8)
  tab.click("Look beneath the numbers")
  tab.click(css("[role=treeitem]", showing: "Joss Tolley"))
  searching = "looking for something"
  for hour, doing in [
    "sitting up",
    searching,
    searching,
    searching,
    searching,
    searching,
    searching,
    "out walking",
    "sitting up",
  ] {
    tab.type("Hour", "{hour}")
    expect text_of(tab, ".entry").starts_with("Joss Tolley is {doing}.")
  }
}

test "the register can be walked by keyboard, and goes quietly if another tab begins a new night" {
  tab = open_at(8)
  tab.click("Look beneath the numbers")
  for _ in 0..2 { tab.click(css("[role=treeitem]", showing: "Joss Tolley")) }
  for key in ["down", "space", "left", "left", "enter", "end", "right", "*", "home", "enter"] {
    tab.press(key)
    expect text_of(tab, ".entry") != ""
  }

  open_night().click("Rise again")
  expect text_of(tab, "h2") == "Nine o’clock" and tab.count(css(".register")) == 0
}

test "a stranger's wish follows the register's hour" {
  set_time_limit(2m)
  tab = open_at(8, aims: aims_at([(2, "Mill Street")]))
  tab.click("Look beneath the numbers")
  tab.click(css("[role=treeitem]", showing: "The Dunnocks"))
  tab.press("right")
  tab.click(css("[role=treeitem]", showing: "Tom Dunnock"))
  for (hour, ending) in [
    (0, ". Tom hasn’t set out yet, and will be wishing for light."),
    (1, ". Tom is wishing for light."),
    (8, ". Tom’s wish for light has gone unanswered."),
  ] {
    tab.type("Hour", "{hour}")
    expect text_of(tab, ".entry").ends_with(ending)
  }
}
