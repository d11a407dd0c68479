import test_tabs { css, wait }
import ./testing/aims { aims_at }
import ./testing/page { open_at, open_night, open_saved, pass_hour, saved_at, shine, text_of }

with test_tabs

test "a reader who falls asleep finds their place again" {
  tab = open_night()
  tab.click("a jam jar")
  shine(tab, ["the water butt", "the pump"])
  page = text_of(tab, ".leaf")
  tab.reload()
  expect text_of(tab, ".leaf") == page and text_of(tab, "h2") == "Eleven o’clock"
}

test "a choice is kept if the page is closed while its hour goes by" {
  tab = open_night()
  tab.click("the gate")
  tab.click(css("#onward"))
  wait(3s)
  tab.reload()
  expect text_of(tab, "h2") == "Ten o’clock" and text_of(tab, ".outcome").contains("on the gate")
}

type Interruption = reload | close | save_in_another_tab

test "once the reader has moved on, no interruption at any moment loses their light" {
  set_time_limit(2m)
  (interruption, pause) = (each(Interruption.all), each(0s, 3900ms, 5s))
  tab = open_night()
  for choice in ["a jam jar", "the gate", "Rise to ten o’clock"] { tab.click(choice) }
  wait(pause)
  match interruption {
    :reload => tab.reload()
    :close => tab.close()
    :save_in_another_tab => open_night().click("a jam jar")
  }

  wait(5s)
  expect text_of(open_night(), ".outcome").starts_with("I let my light fall on the gate.")
}

test "two tabs that pass the same hour at once pass it only once" {
  (first, second) = (open_night(), open_night())
  second.click("the chimney")

  // This is the first tab's save, of which the second hasn't heard yet.
  second.store(:local, "bookmark", saved_at(1, aims: aims_at([(0, "the gate")])), is_heard: false)
  second.click(css("#onward"))
  wait(8s)
  first.reload()
  for tab in [first, second] {
    expect text_of(tab, "h2") == "Ten o’clock" and text_of(tab, ".outcome").contains("on the gate")
    expect tab.is_enabled("Rise to eleven o’clock")
  }
}

test "a tab can go on while another is still playing out the hour before" {
  (first, second) = (open_night(), open_night())
  first.click("the gate")
  first.click(css("#onward"))
  wait(1s)
  expect text_of(first, "h2") == "Nine o’clock"
  expect text_of(second, ".outcome").contains("on the gate")
  shine(second, ["the pump"])
  for tab in [first, second] {
    expect text_of(tab, "h2") == "Eleven o’clock" and tab.is_enabled("Rise to midnight")
    expect text_of(tab, ".outcome").contains("on the pump")
  }
}

test "a light that was aimed at nine isn't carried into the hour that another tab turns to" {
  (first, second) = (open_night(), open_night())
  second.click("the gate")
  shine(first, ["nowhere"])
  expect text_of(second, "h2") == "Ten o’clock"
  expect text_of(second, ".forecast").starts_with("The clouds are shut.")
}

test "a bookmark that was tampered with can't break the rules" {
  tab = open_night()
  tab.store(
    :local,
    "bookmark",
    `{"aims":[null],"held":{"details":["bell","jar","ticket","ribbon"]}}`,
  )
  tab.reload()
  expect text_of(tab, "h2") == "Nine o’clock" and tab.count(css(".glimpse")) == 0

  tab.store(:local, "bookmark", `{"aims":[{"x":9000000000000000,"y":0}]}`)
  tab.reload()
  expect text_of(tab, ".outcome")
    == "I let my light fall east of the water butt. It reached nobody’s path."
}

test "a bookmark that was cut short opens at nine, with nothing held" {
  tab = open_saved(`{"aims":[null,nu`)
  expect text_of(tab, "h2") == "Nine o’clock" and tab.count(css(".glimpse")) == 0
  expect text_of(tab, ".room") == "I have room for three."
}

test "a bookmark that has only its aims opens, with nothing held" {
  tab = open_saved(`{"aims":[{"x":-58,"y":92},null]}`)
  expect text_of(tab, "h2") == "Eleven o’clock" and tab.count(css(".glimpse")) == 0
  expect text_of(tab, ".summaries").contains("One has had a change of plan tonight.")
}

test "a bookmark with too many hours opens at moonset" {
  tab = open_saved(`{"aims":[null,null,null,null,null,null,null,null,{"x":-58,"y":92},null]}`)
  expect text_of(tab, "h2") == "Five o’clock" and text_of(tab, ".total").contains("not one had")
}

test "a bookmark can't hold a detail that hasn't been seen yet" {
  early = open_at(0, held: [:fiddle])
  expect text_of(early, "h2") == "Nine o’clock" and early.count(css(".glimpse")) == 0
  expect text_of(early, ".room") == "I have room for three."
  early.close()

  in_time = open_at(1, held: [:fiddle])
  expect text_of(in_time, ".glimpse p").starts_with("Ezra Sallow can no longer close his fingers")
}

test "a bookmark can't hold a detail that was left behind" {
  tab = open_saved(`{"aims":[null],"held":{"details":["jar"]},"left_behind":["jar"]}`)
  expect text_of(tab, "h2") == "Nine o’clock" and tab.count(css(".glimpse")) == 0
}

// In the tests that pass `is_heard: false`, another tab saves while this one is frozen, and so
// doesn't hear of it.
test "a tab that missed a fresh start can't take a detail that hasn't been seen yet" {
  tab = open_at(1)
  tab.store(:local, "bookmark", saved_at(0, held: [:jar]), is_heard: false)
  tab.click("a fiddle")
  expect text_of(tab, "h2") == "Nine o’clock" and text_of(tab, ".glimpse h4") == "A jam jar"
}

test "a tab that was left at ten can't change the details of a night that has gone higher" {
  tab = open_at(1)
  tab.store(:local, "bookmark", saved_at(4), is_heard: false)
  tab.click("a fiddle")
  expect text_of(tab, "h2") == "One o’clock" and tab.count(css(".glimpse")) == 0
}

test "a tab that was left behind can't undo the choices of a later one" {
  tab = open_night()
  tab.store(:local, "bookmark", saved_at(3), is_heard: false)
  shine(tab, ["the gate"])
  expect text_of(tab, "h2") == "Midnight" and not text_of(tab, ".summaries").contains("change of")
  expect text_of(tab, ".forecast").starts_with("The clouds are shut.")

  pass_hour(tab)
  expect text_of(tab, "h2") == "One o’clock"
}

test "a tab that was left at moonset can't wipe out a newer night without asking" {
  tab = open_at(8)
  tab.store(:local, "bookmark", saved_at(3), is_heard: false)
  tab.click("Rise again")
  expect text_of(tab, "h2") == "Midnight"
}

test "a tab that missed only a change of details still plays out its hour, and goes on" {
  tab = open_night()
  tab.click("the gate")
  tab.store(:local, "bookmark", saved_at(0, held: [:jar]), is_heard: false)
  tab.click(css("#onward"))
  wait(1s)
  expect text_of(tab, "h2") == "Nine o’clock" and text_of(tab, ".forecast").contains("on the gate")
  wait(4s)
  expect text_of(tab, ".outcome").contains("on the gate")
  expect text_of(tab, ".glimpse h4") == "A jam jar" and tab.is_enabled("Rise to eleven o’clock")
}

test "the night goes on when nothing can be saved" {
  tab = open_night()
  tab.set_storage_full(true)
  tab.click("a jam jar")
  shine(tab, ["nowhere", "nowhere"])
  expect text_of(tab, "h2") == "Eleven o’clock" and tab.count(css(".glimpse")) == 1
}
