// The words for one hour.
import ../reading
import ../rules/telling { Telling }
import ../words/english { capitalized }
import ../words/light
import ../words/summaries
import ../words/voice
import ../words/wishes

pub view Heading() {
  <hgroup>
    <h2 id="hour" tabindex="-1">{capitalized(voice.clock(reading.night.hour()))}</h2>
    <p>{voice.in_sight(reading.night.height())}</p>
  </hgroup>

  // This paragraph's style keeps its spaces, and would keep its line breaks too.
  <p class="opening">{voice.opening(reading.night.hour()).replace("\n", " ")}</p>
  if reading.night.hour() > 0 {
    <p class="outcome">{light.outcome(reading.night, reading.held)}</p>
  }
}

pub view KitchenTalk() {
  <div class="talk">
    for i, line in voice.kitchen_talk key i { <p>{line}</p> }
  </div>
}

pub view Summaries(telling: Telling) {
  <div class="summaries">
    for i, summary in telling.summaries key i {
      <p><b>{summaries.name_of(summary.group)}</b>{summaries.account_of(summary)}</p>
    }
  </div>
  <p class="wishes">{wishes.paragraph(telling.heard, reading.night.hour())}</p>
}
