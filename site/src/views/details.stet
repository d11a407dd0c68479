// The details that can be held, and what is seen of those that are.
import icons { Icon }
import ../reading
import ../rules/held { Detail, last_hour_in_reach, most_held }
import ../rules/telling { Glimpse }
import ../words/english { capitalized, number }

pub view DetailIcon(detail: Detail) {
  live name = match detail {
    :bell => icons.bell
    :jar => icons.milk
    :ticket => icons.ticket
    :ribbon => icons.ribbon
    :matchbox => icons.box
    :fiddle => icons.music
    :watch => icons.clock
  }

  <Icon name={@name}/>
}

pub view Details() {
  <section class="details" aria-labelledby="details-title">
    if reading.night.hour() <= last_hour_in_reach {
      <h3 id="details-title">"Hold on to three things"</h3>
      <Offer/>
    } else {
      <h3 id="details-title">"What I held on to"</h3>
      if reading.held.details.is_empty() { <p class="hint">"Nothing. I came up empty-handed."</p> }
    }
    for glimpse in reading.telling.glimpses key glimpse.detail { <Close glimpse={glimpse}/> }
  </section>
}

view Offer() {
  live hour = reading.night.hour()
  live room = most_held - reading.held.details.size

  <p class="hint">
    if @hour < last_hour_in_reach {
      "However high I go, I can follow whoever carries a thing that I hold. I will lose the rest."
    } else {
      "Three of the neighbours are setting out, each with something. This is my last chance to choose."
    }
  </p>
  <div class="choices warm">
    for detail in reading.offered {
      is_held = reading.held.has(detail)
      <button
        aria-pressed={is_held}
        disabled={not reading.is_choosing or (@room == 0 and not is_held)}
        on.click={reading.toggle(detail)}
      >
        <DetailIcon detail={detail}/>
        {detail.thing}
      </button>
    }
  </div>
  <p class="hint room" aria-live="polite">
    if @room == 0 {
      "My hands are full. I can let go of one to take another."
    } else {
      "I have room for {number(@room)}."
    }
  </p>
}

view Close(glimpse: Glimpse) {
  <div class="glimpse">
    <DetailIcon detail={glimpse.detail}/>
    <div>
      <h4>{capitalized(glimpse.detail.thing)}</h4>
      if glimpse.why is some(why) { <p class="why">{why}</p> }
      <p>{glimpse.closely}</p>
    </div>
  </div>
}
