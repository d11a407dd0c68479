import test_tabs { css, wait }
import ./helpers { open_night, pass_hour }

with test_tabs

test "the picture draws back from the house as the moon rises" {
  tab = open_night()
  wait(2s)
  before = tab.color_at(css("#land"), 300.0, 300.0)
  pass_hour(tab)
  wait(4s)
  expect tab.color_at(css("#land"), 300.0, 300.0) != before
}

test "the prose draws back from people to households, streets and valleys, and returns" {
  tab = open_night()
  expect tab.has_text(css(".talk"), "The hens need grit")

  lane: List<Text> = [
    "The Tolleys", "The Dunnocks", "The Sallows", "The Okes", "The Pardews", "The Garlands",
  ]
  valley: List<Text> = ["Pump Lane", "Chapel Row", "Smithy Bank", "Mill Street"]
  valleys: List<Text> = ["Withydale", "Coldwater", "High Harle"]
  hours: List<List<Text>> = [lane, valley, valleys, ["The country"], valleys, valley, lane]
  for names in hours {
    pass_hour(tab)
    expect tab.texts(css(".summaries b")) == names
  }
}

test "at ten, two of the Tolleys are in the kitchen, and two have gone out" {
  tab = open_night()
  pass_hour(tab)
  expect tab.texts(css(".summaries p"))[0]
    == "The Tolleys are four. Two are sitting up, one is looking for something and one is waiting in the dark."
}
