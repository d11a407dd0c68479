// What the moon says about her light, before it falls and after.
import ../country/people { first_name }
import ../country/spots { whereabouts }
import ../rules/ground { Light }
import ../rules/held { Detail }
import ../rules/hours { Height, Hour, height_at }
import ../rules/night { Night }
import ./english { counted, listed, number }

fn paths(reached: Int) -> Text {
  if reached == 0 {
    "nobody’s path"
  } else {
    "{counted(reached, "person’s path", "people’s paths")}"
  }
}

// `known` are the held details whose owners are among those reached.
pub fn forecast(light: Light?, height: Height, reached: Int, known: [Detail]) -> Text {
  beam = light else return "The clouds are shut. Until I part them, no plan will change."
  will_fall = "My light will fall {whereabouts(beam, height)}, and reach {paths(reached)}"
  if known.is_empty() { return "{will_fall}." }

  whose = listed(known.map(detail => "{first_name(detail)}’s"))
  if known.size == reached { "{will_fall}: {whose}." } else { "{will_fall}, {whose} among them." }
}

// What came of the choice in an hour that has passed.
pub fn outcome(night: Night, hour: Hour) -> Text {
  shining = night.past[hour]
  beam = shining.light else return "I kept the clouds shut, and nobody changed their plans."
  fell =
    "I let my light fall {whereabouts(beam, height_at(hour))}. It reached {paths(shining.reached)}"
  match night.count_turned(hour) {
    _ if shining.reached == 0 => "{fell}."
    0 => "{fell}, but nobody changed their plans."
    turned => "{fell}, and {number(turned)} changed their plans."
  }
}
