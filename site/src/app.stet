import ./picture/stage { Stage }
import ./reading

view Page() {
  <main class="book dark">
    <Stage/>
    <article>
      <h1>"The Moon Loses the Details"</h1>
      <button class="primary" on.click={reading.pass_hour()}>"Rise"</button>
    </article>
  </main>
}
