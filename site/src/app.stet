import widgets/dialog
import ./picture/stage { Stage }
import ./reading
import ./views/chapter
import ./views/clouds
import ./views/details
import ./views/dial { Dial }
import ./views/endings
import ./views/leaf { Leaf }
import ./views/register { Register }

view Page() {
  live hour = reading.night.hour()

  // In a window so small that the whole page scrolls, this brings the picture back into view as an
  // hour starts to go by, and starts the next one at its top.
  task scroll_to_top {
    restart on @hour, reading.is_choosing

    Window.scroll("html", 0, 0)
  }

  <main class="book dark" on.keydown={leaf.scroll_by_key(event)}>
    <div class="picture">
      <Stage/>
      <Dial hour={reading.coming?.hour() else @hour}/>
      <clouds.Forecast/>
      <clouds.Key/>
    </div>

    // The key gives each hour a fresh page, scrolled to its top.
    <Leaf key={@hour}>
      <h1 class.small={@hour > 0}>"The Moon Loses the Details"</h1>
      if @hour == 0 {
        <p class="hint blurb">
          "A bedtime story in which you are the moon. Read each hour, and then choose where to shine."
        </p>
      }
      <chapter.Heading/>
      if reading.night.is_over() { <Moonset/> } else { <Choosing/> }
    </Leaf>
    <dialog.ConfirmDialog/>
  </main>
}

view Choosing() {
  if reading.night.hour() == 0 {
    <chapter.KitchenTalk/>
  } else {
    <chapter.Summaries telling={reading.telling}/>
  }
  <details.Details/>
  <clouds.Chooser/>
  <footer class="onward">
    <clouds.Onward/>
    if reading.night.hour() > 0 {
      <button class="ghost" on.click={ask_to_start_over()}>"Start over"</button>
    }
  </footer>
}

action ask_to_start_over() {
  skip if running

  detail = "The moon will go back to nine o’clock, and this night will be forgotten."
  if await dialog.confirm("Start the night over?", detail: detail, accept: "Go back to moonrise") {
    reading.start_over()
  }
}

view Moonset() {
  var is_looking_beneath = false

  <endings.Endings/>
  <footer class="onward">
    <button class="primary" on.click={reading.rise_again()}>"Rise again"</button>
    <button class="ghost" on.click={@is_looking_beneath = true}>"Look beneath the numbers"</button>
  </footer>
  if @is_looking_beneath { <Register on.close={@is_looking_beneath = false}/> }
}
