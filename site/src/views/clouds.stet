// The choice of where the light falls, and the button that lets the hour go by.
import ../country/spots { spots_at }
import ../reading
import ../rules/hours { moonset }
import ../words/light
import ../words/voice

pub view Chooser() {
  <section class="chooser" aria-labelledby="chooser-title">
    <h3 id="chooser-title">"Part the clouds"</h3>
    <p class="hint">
      "Choose a place, or touch the picture anywhere. On the picture, the arrow keys move my light."
      if reading.night.hour() <= 2 {
        " The dotted lines are where people mean to walk this hour. If I light one of those steps,"
        " they may think again. Not everybody wants to be seen."
      }
    </p>
    <div class="choices">
      for spot in spots_at(reading.night.height()) {
        <button
          aria-pressed={reading.aim == spot.at}
          disabled={not reading.is_choosing}
          on.click={reading.aim_at(spot.at)}
        >
          {spot.name}
        </button>
      }
      <button
        aria-pressed={reading.aim is none}
        disabled={not reading.is_choosing}
        on.click={reading.aim_at(none)}
      >
        "nowhere"
      </button>
    </div>
  </section>
}

// This is a caption to the picture, so it can be seen however the light is aimed.
pub view Forecast() {
  <p class="forecast" role="status" data-longest={light.longest_forecast}>
    <span>
      if reading.night.is_over() {
        "I have no more light to give."
      } else {
        {
          light.forecast(
            reading.light,
            reading.night.height(),
            reading.reached,
            reading.held_reached,
            reading.wishing_reached,
          )
        }
      }
    </span>
  </p>
}

// This is with the picture too, so that it stays in view and covers nobody.
pub view Key() {
  <ul class="key" aria-label="Key to the picture">
    <li class="for-light">"wishing for light"</li>
    <li class="for-dark">"wishing for the dark"</li>
    <li class="unchanged">"anyone else out"</li>
    <li class="changed">"has changed plans"</li>
    <li class="held">"held"</li>
  </ul>
}

pub view Onward() {
  live next = min(reading.night.hour() + 1, moonset)
  live verb = if @next <= moonset / 2 { "Rise" } else { "Sink" }

  <button
    id="onward"
    class="primary"
    disabled={not reading.is_choosing}
    on.click={reading.go_onward()}
  >
    if reading.coming is none { "{@verb} to {voice.clock(@next)}" } else { "The hour goes by…" }
  </button>
}
