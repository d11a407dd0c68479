import ./picture/stage { Stage }
import ./reading
import ./views/chapter
import ./views/clouds

view Page() {
  live hour = reading.night.hour()

  <main class="book dark">
    <Stage/>
    <article key={@hour} class="leaf">
      <h1 class.small={@hour > 0}>"The Moon Loses the Details"</h1>
      <chapter.Heading/>
      if @hour == 0 {
        <chapter.KitchenTalk/>
      } else {
        <chapter.Summaries telling={reading.telling}/>
      }
      if not reading.night.is_over() {
        <clouds.Chooser/>
        <clouds.Onward/>
      }
    </article>
  </main>
}
