// The moon on her arc. She rises in the east, which is on the right, as it is on the ground below.
import math { pi }
import ../rules/hours { Hour, moonset }

const radius = 62.0

pub view Dial(hour: Hour) {
  <svg class="dial" viewBox="-84 -84 168 100" aria-hidden="true">
    <path d="M -62 0 A 62 62 0 0 1 62 0"/>
    for mark in 0..=moonset {
      angle = pi * F64(mark) / F64(moonset)
      <circle
        class="mark"
        class.passed={mark < hour}
        cx={radius * angle.cos()}
        cy={-radius * angle.sin()}
        r="2"
      />
    }
    <g class="moon" style.rotate="{-180.0 * F64(hour) / F64(moonset)}deg">
      <circle class="face" cx={radius} cy="0" r="11"/>
      <circle class="sea" cx={radius - 3.5} cy="-3" r="3"/>
      <circle class="sea" cx={radius + 3.5} cy="1" r="2"/>
      <circle class="sea" cx={radius - 1.5} cy="5" r="1.5"/>
    </g>
  </svg>
}
