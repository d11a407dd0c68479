import test_tabs { css, wait }
import ../helpers { open_after, open_night, pass_hour, pixel_of, shine, text_of }

with test_tabs

test "the page says whose paths the light will reach, and afterward what it did" {
  tab = open_night()
  expect text_of(tab, ".forecast") == "The clouds are shut. Until I part them, no plan will change."
  tab.click("the chimney")
  expect text_of(tab, ".forecast") == "My light will fall on the chimney, and reach nobody’s path."
  tab.click("the doorstep")
  expect text_of(tab, ".forecast")
    == "My light will fall on the doorstep, and reach two people’s paths."
  tab.click("the gate")
  expect text_of(tab, ".forecast") == "My light will fall on the gate, and reach one person’s path."
  expect text_of(tab, ".chooser [aria-pressed=true]") == "the gate"

  pass_hour(tab)
  expect text_of(tab, ".outcome")
    == "I let my light fall on the gate. It reached one person’s path, and one changed their plans."
  expect tab.texts(css(".summaries p"))[0].ends_with("One has had a change of plan tonight.")
  expect text_of(tab, ".chooser [aria-pressed=true]") == "nowhere"
}

test "the clouds can be shut again" {
  tab = open_night()
  tab.click("the doorstep")
  shine(tab, ["nowhere"])
  expect text_of(tab, ".outcome") == "I kept the clouds shut, and nobody changed their plans."
}

test "nothing can be changed, or pressed again, while the hour goes by" {
  tab = open_night()
  tab.click("the chimney")
  tab.double_click(css("#onward"))
  expect tab.is_disabled("the gate") and tab.is_disabled("The hour goes by…")
  expect tab.is_disabled("a jam jar")
  (x, y) = pixel_of(tab, -58, 92)
  tab.point_at(css("#sky"), x, y)
  tab.pointer_down()
  tab.pointer_up()
  wait(20s)
  expect text_of(tab, "h2") == "Ten o’clock" and tab.is_focused(css("#hour"))
  expect text_of(tab, ".outcome") == "I let my light fall on the chimney. It reached nobody’s path."
}

test "the forecast says whose wishes the light will reach, and the next page what it did to them" {
  (hour, place, forecast, outcome) = each(
    (
      2,
      "Mill Street",
      "reach nine people’s paths. Six wish for light, and three for the dark.",
      ", and nine changed their plans. It granted six wishes, and spoiled three.",
    ),
    (
      4,
      "Withydale",
      "reach forty people’s paths. Sixteen wish for light, and fifteen for the dark.",
      ", and thirty-six changed their plans. It granted sixteen wishes, and spoiled fifteen.",
    ),
    (
      3,
      "Coldwater",
      " Five wish for light, and three for the dark.",
      " It granted five wishes, and spoiled three.",
    ),
    (7, "the Sallows’", "reach five people’s paths.", ", but nobody changed their plans."),
  )

  tab = open_after(List.filled(hour, none))
  tab.click(place)
  expect text_of(tab, ".forecast").ends_with(forecast)
  pass_hour(tab)
  expect text_of(tab, ".outcome").ends_with(outcome)
  tab.reload()
  expect text_of(tab, ".outcome").ends_with(outcome)
}
