// Kit means to catch the moon in a jar, for Nan, who doesn't sleep well in the dark.
import ../rules/plan { Fork, Plan }
import ./tale { stop }

pub fn plan() -> Plan {
  Plan {
    purpose: "catch the moon from the top of the knoll",
    tokens: [:jar_held_up],
    stops: [
      stop(:stool, :sitting_up, """
        Kit has washed it twice, and punched holes in the lid so that I can breathe.
        """),
      stop(:water_butt, :waiting, """
        Kit holds it over the water butt, ready to scoop. He thinks he may need to be higher up.
        """),
      stop(:knoll_foot, :walking, """
        It’s half full of water and going up the knoll. Kit has left a bolster in his bed.
        """),
      stop(:knoll, :waiting, "Kit has set it on top of the knoll, baited with a piece of cheese."),
      stop(:knoll, :waiting, "Kit is pretending not to look at it, as one does with a cat."),
      stop(:knoll, :waiting, "Kit has eaten the bait."),
      stop(:knoll, :waiting, """
        Kit has it inside his jersey. He says “please” to the clouds, in case that was the trouble.
        """),
      stop(:pump, :walking, """
        Kit is carrying it home very level, although there’s only water in it.
        """),
    ],
    morning: stop(:stool, :sitting_up, """
      Kit puts the jar in front of Nan. “It’s only water,” he says. “It wouldn’t come.” She holds it
      up to the lamp and looks for a long time. “It’s a new moon,” she says. “They’re the hardest to
      catch. You can’t see them at all.”
      """),
    forks: [
      Fork {
        first: 0,
        last: 1,
        plan: caught(),
        why: """
          My light put a small white moon in Kit’s jar. He had the lid on in an instant, and ran to
          hide it from the sky.
          """,
      },
      Fork {
        first: 2,
        last: 5,
        plan: mushrooms(),
        why: """
          My light fell so wide that Kit saw I would never go in a jar. He poured out the water, and
          looked about for something smaller and white.
          """,
      },
      Fork {
        first: 6,
        last: 7,
        plan: at_last(),
        why: """
          My light dropped into Kit’s jar when he had quite stopped hoping. He didn’t dare reach for
          the lid.
          """,
      },
    ],
  }
}

fn caught() -> Plan {
  Plan {
    purpose: "keep the moon hidden until morning",
    tokens: [:jar_in_sock],
    stops: [
      stop(:lane_foot, :walking, "Kit has it wrapped in a sock. He mustn’t look, or it will leak."),
      stop(:oak, :waiting, "Kit sits with it under the oak on the green, where the sky can’t see."),
      stop(:oak, :waiting, """
        Kit is explaining to it about Nan, and how it will only have to work nights.
        """),
      stop(:oak, :waiting, "Kit has begun to worry about the tides."),
      stop(:oak, :waiting, "Kit sings to it, in case it’s homesick."),
      stop(:bridge, :walking, "Kit carries it over the bridge with both hands."),
      stop(:pump, :walking, "Kit tops it up at the pump, through the air holes."),
    ],
    morning: stop(:stool, :sitting_up, """
      Kit gives Nan a jar in a sock. “It’s the moon. It’s for when you can’t sleep. You mustn’t ever
      look, or it gets out.” She promises. It will stand by her bed for eleven years, and she never
      will look, and it will work.
      """),
    forks: [
      Fork {
        first: 2,
        last: 5,
        plan: two_moons(),
        why: """
          Kit looked up, with the moon safe in his jar, and there was the moon. So there were two.
          There might be any number, and he went to get more.
          """,
      },
    ],
  }
}

fn two_moons() -> Plan {
  Plan {
    purpose: "catch a moon for everybody",
    tokens: [:jar_over_egg_cups],
    stops: [
      stop(:mere_side, :fishing, """
        Kit is in the shallows with it, ladling. He makes it nine so far.
        """),
      stop(:mere_side, :fishing, """
        Kit has one for everyone in Pump Lane, and a spare. They pack down very small.
        """),
      stop(:mere_side, :resting, "Kit has let the little ones go."),
      stop(:bridge, :walking, "Kit is taking it home. It’s heavier, he’s sure."),
      stop(:pump, :walking, "Kit has left a spoonful on every doorstep."),
    ],
    morning: stop(:stool, :sitting_up, """
      Kit is wet to the knees, and is pouring pond water into egg cups. “One each,” he says.
      “There’s plenty. It turns out you can take it and it’s still there.” Nan looks into hers, and
      says that she has been finding that with one or two things.
      """),
  }
}

fn mushrooms() -> Plan {
  Plan {
    purpose: "fill the jar with mushrooms instead",
    tokens: [:mushrooms_in_pan],
    stops: [
      stop(:mushroom_field, :working, """
        Kit is filling it with mushrooms. They are the right colour, and they keep still.
        """),
      stop(:mushroom_field, :working, "It’s full. Kit has started on his cap."),
      stop(:mushroom_field, :resting, """
        Kit lies on his back beside it, working out how far away I must be. He feels rather old.
        """),
      stop(:knoll_foot, :walking, "Kit is taking it home. He has thrown away the lid."),
      stop(:pump, :working, "Kit is washing them at the pump, one at a time."),
    ],
    morning: stop(:stool, :sitting_up, """
      There are mushrooms in the pan. “I was going to get you the moon,” Kit tells Nan, “but it’s
      actually very big, and other people are using it.” She says that she would rather have
      mushrooms. But she is a little sorry. He went out eight years old, and has come back nearly
      nine.
      """),
  }
}

fn at_last() -> Plan {
  Plan {
    purpose: "carry the moon home without spilling it",
    tokens: [:kit_at_table, :jar_on_table],
    stops: [
      stop(:pump, :walking, """
        Kit is walking heel to toe with it, and has not breathed since the knoll.
        """),
    ],
    morning: stop(:stool, :sitting_up, """
      Kit has called Nan to the door, quick, quick, and she has seen it: the whole moon, trembling,
      in two inches of water. It lasted until he crossed the step. “Did you see?” he says. “I had
      it.” “You had it,” says Nan. He is going to sleep with his chin on the table.
      """),
  }
}
