import ./picture/stage { Stage }
import ./reading
import ./views/chapter
import ./views/clouds
import ./views/details
import ./views/endings

view Page() {
  live hour = reading.night.hour()

  <main class="book dark">
    <div class="picture">
      <Stage/>
      if not reading.night.is_over() { <clouds.Forecast/> }
    </div>

    // The key gives each hour a fresh page, scrolled to its top.
    <article key={@hour} class="leaf">
      <h1 class.small={@hour > 0}>"The Moon Loses the Details"</h1>
      <chapter.Heading/>
      if reading.night.is_over() { <Moonset/> } else { <Choosing/> }
    </article>
  </main>
}

view Choosing() {
  if reading.night.hour() == 0 {
    <chapter.KitchenTalk/>
  } else {
    <chapter.Summaries telling={reading.telling}/>
  }
  <details.Details/>
  <clouds.Chooser/>
  <footer class="onward"><clouds.Onward/></footer>
}

view Moonset() {
  <endings.Endings/>
  <footer class="onward">
    <button class="primary" on.click={reading.start_over()}>"Rise again"</button>
  </footer>
}
