import ./picture/stage { Stage }
import ./reading
import ./views/chapter
import ./views/clouds
import ./views/details

view Page() {
  live hour = reading.night.hour()

  <main class="book dark">
    <div class="picture">
      <Stage/>
      if not reading.night.is_over() { <clouds.Forecast/> }
    </div>
    <article key={@hour} class="leaf">
      <h1 class.small={@hour > 0}>"The Moon Loses the Details"</h1>
      <chapter.Heading/>
      if @hour == 0 {
        <chapter.KitchenTalk/>
      } else {
        <chapter.Summaries telling={reading.telling}/>
      }
      if not reading.night.is_over() {
        <details.Details/>
        <clouds.Chooser/>
        <clouds.Onward/>
      }
    </article>
  </main>
}
