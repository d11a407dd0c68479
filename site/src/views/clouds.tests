import test_tabs { css, wait }
import ../rules/ground { point }
import ../testing/page { open_at, open_night, pass_hour, shine, text_of }
import ../testing/pixels { changed, picture_at }

with test_tabs

test "the page says whose paths the light will reach, and afterward what it did" {
  tab = open_night()
  expect text_of(tab, ".forecast") == "The clouds are shut. Until I part them, no plan will change."
  tab.click("the chimney")
  expect text_of(tab, ".forecast") == "My light will fall on the chimney, and reach nobody’s path."
  tab.click("the doorstep")
  expect text_of(tab, ".forecast")
    == "My light will fall on the doorstep, and reach two people’s paths."
  tab.click("the gate")
  expect text_of(tab, ".forecast") == "My light will fall on the gate, and reach one person’s path."
  expect text_of(tab, ".chooser [aria-pressed=true]") == "the gate"

  pass_hour(tab)
  expect text_of(tab, ".outcome")
    == "I let my light fall on the gate. It reached one person’s path, and one changed their plans. Now one has a plan that I can’t make out from here."
  expect tab.texts(css(".summaries p"))[0].ends_with("One has had a change of plan tonight.")
  expect text_of(tab, ".chooser [aria-pressed=true]") == "nowhere"
}

test "the clouds can be shut again" {
  tab = open_night()
  tab.click("the doorstep")
  shine(tab, ["nowhere"])
  expect text_of(tab, ".outcome") == "I kept the clouds shut, and nobody changed their plans."
}

test "nothing can be changed, or pressed again, while the hour goes by" {
  tab = open_night()
  tab.click("the chimney")
  tab.double_click(css("#onward"))
  expect tab.is_disabled("the gate") and tab.is_disabled("The hour goes by…")
  expect tab.is_disabled("a jam jar")
  picture_at(tab, 0).point_at(point(-58, 92))
  tab.pointer_down()
  tab.pointer_up()
  wait(20s)
  expect text_of(tab, "h2") == "Ten o’clock" and tab.is_focused(css("#hour"))
  expect text_of(tab, ".outcome") == "I let my light fall on the chimney. It reached nobody’s path."
}

test "the forecast says whose wishes the light will reach, and the next page what it did to them" {
  set_time_limit(2m)
  (hour, place, forecast, outcome) = each(
    (
      2,
      "Mill Street",
      "reach nine people’s paths. Six wish for light, and three for the dark.",
      ", and nine changed their plans. It granted six wishes, and spoiled three. Now nine have plans that I can’t make out from here.",
    ),
    (
      4,
      "Withydale",
      "reach forty people’s paths. Sixteen wish for light, and fifteen for the dark.",
      ", and thirty-six changed their plans. It granted sixteen wishes, and spoiled fifteen. Now thirty-six have plans that I can’t make out from here.",
    ),
    (
      3,
      "Coldwater",
      " Five wish for light, and three for the dark.",
      " It granted five wishes, and spoiled three. Now eight have plans that I can’t make out from here.",
    ),
    (7, "the Sallows’", "reach five people’s paths.", ", but nobody changed their plans."),
  )

  tab = open_at(hour)
  tab.click(place)
  expect text_of(tab, ".forecast").ends_with(forecast)
  pass_hour(tab)
  expect text_of(tab, ".outcome").ends_with(outcome)
  tab.reload()
  expect text_of(tab, ".outcome").ends_with(outcome)
}

test "light on the sea reaches nobody, so the next page has no wishes or new plans to tell of" {
  tab = open_at(4)
  tab.click("the sea")
  expect text_of(tab, ".forecast") == "My light will fall on the sea, and reach nobody’s path."
  pass_hour(tab)
  expect text_of(tab, "h2") == "Two o’clock"
  expect text_of(tab, ".outcome") == "I let my light fall on the sea. It reached nobody’s path."
}

test "the hint explains the dotted lines until eleven, and not after" {
  set_time_limit(2m)
  hour = each(0..8)
  hint = text_of(open_at(hour), ".chooser .hint")
  expect hint.contains("The dotted lines are where people mean to walk") == (hour <= 2)
  expect hint.ends_with(
    if hour <= 2 {
      "Not everybody wants to be seen."
    } else {
      "On the picture, the arrow keys move my light."
    }
  )
}

test "the key names the picture's five marks, from moonrise to moonset" {
  expect open_at(each(0, 4, 8)).texts(css(".key li"))
    == ["wishing for light", "wishing for the dark", "anyone else out", "has changed plans", "held"]
}
