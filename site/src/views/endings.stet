// The last page.
import ../country/people { first_name }
import ../reading
import ../rules/endings { Ending, endings_of }
import ../words/luck { Passage }
import ../words/morning
import ./details { DetailIcon }

pub view Endings() {
  for ending in endings_of(reading.night, reading.held) { <Tale ending={ending}/> }
  for passage in luck.passages(reading.night) { <Luck passage={passage}/> }
  <section class="farewell">
    if morning.lost(reading.held) is some(lost) { <p class="lost">{lost}</p> }
    <p class="total">{morning.farewell(reading.night)}</p>
    <p>"Somebody turns down the lamp. Good night, or good morning. Good night."</p>
  </section>
}

view Tale(ending: Ending) {
  <section class="ending {ending.detail.name}">
    <h3><DetailIcon detail={ending.detail}/>{first_name(ending.detail)}</h3>
    for i, cause in ending.causes key i {
      <p class="cause">{morning.choice(cause, first_name(ending.detail))}</p>
      <p class="why">{cause.why}</p>
    }
    if morning.kept_plan(ending) is some(kept) { <p class="cause">{kept}</p> }
    <p class="scene">{ending.scene}</p>
  </section>
}

view Luck(passage: Passage) {
  <section class="luck {passage.errand.name}">
    <h3>{passage.title}</h3>
    <p>{passage.country}</p>
    <p class="home">{passage.home}</p>
  </section>
}
