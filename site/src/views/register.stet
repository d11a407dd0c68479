// After moonset, any hour can be opened up, from the whole country down to one person.
import extra/tree_view
import widgets/dialog
import ../reading
import ../rules/hours { Hour, moonset }
import ../words/english { capitalized }
import ../words/register
import ../words/voice

pub view Register(on.close) {
  var hour: Hour = 3
  var selected = "everyone"
  live night = reading.night_at(@hour)

  <dialog.Dialog class="register" aria-labelledby="register-title" on.close={on.close()}>
    <header>
      <h2 id="register-title">"Beneath the numbers"</h2>
      <button class="ghost" on.click={on.close()}>"Close"</button>
    </header>
    <label>
      <span>{capitalized(voice.clock(@hour))}</span>
      <input
        type="range"
        aria-label="Hour"
        aria-valuetext={voice.clock(@hour)}
        min="0"
        max={moonset}
        value={edit @hour}
      />
    </label>
    <p class="entry" aria-live="polite">{register.entry(@night, @selected)}</p>
    <tree_view.Tree
      items={[register.outline(@night)]}
      label="Everyone in the country"
      selected={@selected}
      selects_branches={true}
      on.select={@selected = value}
    />
  </dialog.Dialog>
}
