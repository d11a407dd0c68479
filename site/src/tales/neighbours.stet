// Three neighbours who are setting out at ten o'clock, each with something that the moon may hold.
import ../country/homes { dunnocks, okes, sallows }
import ../rules/plan { Fork, Plan }
import ./tale { at_home, stop }

pub fn wilf() -> Plan {
  Plan {
    purpose: "walk past a certain gate",
    stops: [
      at_home(dunnocks, :sitting_up, ""),
      at_home(dunnocks, :sitting_up, """
        There’s a ring in it, and no matches. Wilf Dunnock is putting on his other collar.
        """),
      stop(:bridge, :walking, "Wilf tries it over on the bridge, on one knee, to the river."),
      stop(:her_gate, :walking, """
        Wilf has walked past Hester’s gate, as if he were going somewhere.
        """),
      stop(:her_gate, :walking, "Wilf has walked past Hester’s gate eleven times."),
      stop(:her_gate, :waiting, """
        Wilf is standing in Hester’s hedge, thankful that nobody can see him.
        """),
      stop(:bridge, :walking, "Wilf has decided that Sunday would be better."),
      at_home(dunnocks, :asleep, "It’s under Wilf’s pillow, in the usual dent."),
    ],
    morning: at_home(dunnocks, :asleep, """
      Wilf Dunnock has not asked Hester. It’s the fourteenth night that he has not asked her. She
      has begun leaving the hedge unclipped, so that he’ll have somewhere to stand.
      """),
    forks: [
      Fork {
        first: 1,
        last: 5,
        plan: wilf_knocks(),
        why: """
          My light lit Wilf up in his other collar, for anyone to see. Since it would be all round
          the valley by breakfast, he thought he had better knock.
          """,
      },
    ],
  }
}

fn wilf_knocks() -> Plan {
  Plan {
    purpose: "knock, and ask",
    stops: [
      stop(:her_kitchen, :visiting, """
        Wilf has handed it to Hester without a word. She has tried to light the lamp with it.
        """),
      stop(:her_kitchen, :visiting, "It’s empty. Hester is turning her hand this way and that."),
      stop(:her_kitchen, :visiting, """
        Hester’s mother, who has been on the stairs all along, says that it’s about time.
        """),
      stop(:green, :dancing, "Wilf is dancing with it on the green, by himself."),
      at_home(dunnocks, :sitting_up, "Wilf is putting matches in it."),
      at_home(dunnocks, :asleep, "Wilf is asleep in his other collar."),
    ],
    morning: at_home(dunnocks, :asleep, """
      Wilf Dunnock is to be married after the harvest. He will always say that he had made up his
      mind to it, and that the moon had nothing to do with anything.
      """),
  }
}

pub fn ezra() -> Plan {
  Plan {
    purpose: "put his fiddle in the mere",
    stops: [
      at_home(sallows, :sitting_up, ""),
      at_home(sallows, :sitting_up, """
        Ezra Sallow can no longer close his fingers on it, and won’t see it sold. He has wrapped it
        in a shawl.
        """),
      stop(:bridge, :walking, """
        Ezra is taking it to the mere, by way of everywhere that they ever played.
        """),
      stop(:oak, :resting, "Ezra shows it the green. Forty midsummers, he reminds it."),
      stop(:mere_jetty, :waiting, "Ezra is on the jetty, slackening its strings one by one."),
      stop(:mere_jetty, :waiting, "Ezra has set it on the water, and still has hold of the neck."),
      stop(:mere_jetty, :resting, """
        It floats. Ezra hadn’t thought of that. It is going slowly away, like a swan.
        """),
      stop(:bridge, :walking, """
        It has reached the river. Ezra is walking home with the shawl round his own shoulders.
        """),
    ],
    morning: at_home(sallows, :asleep, """
      Ezra Sallow is asleep with his hands open. His fiddle is on its way down the river, and on
      Friday a girl in Saltmouth will hook it out, and dry it, and wonder how it goes.
      """),
    forks: [
      Fork {
        first: 1,
        last: 4,
        plan: ezra_plays(),
        why: """
          My light made the ground look like a floor that had been cleared for dancing. Ezra thought
          there might be one slow tune left that needed only two fingers.
          """,
      },
    ],
  }
}

fn ezra_plays() -> Plan {
  Plan {
    purpose: "play on the green once more",
    stops: [
      stop(:oak, :resting, "Ezra is playing it on the green, at about half the proper speed."),
      stop(:oak, :resting, "Ezra has found a second tune with no little finger in it."),
      stop(:oak, :resting, "Ezra is making one up."),
      stop(:bridge, :walking, "Ezra carries it home unwrapped."),
      at_home(sallows, :sitting_up, """
        It’s back on its nail. Ezra has both hands in a basin of hot water.
        """),
      at_home(sallows, :asleep, "It ticks a little as it cools. Ezra is asleep."),
    ],
    morning: at_home(sallows, :asleep, """
      Ezra Sallow’s hands will hurt for a week, and his fiddle is back on its nail. He is going to
      put a card in the window: LESSONS, SLOW.
      """),
  }
}

// Whatever the moon does, the baby comes just after moonset, so that nobody is missing from a
// count.
pub fn martha() -> Plan {
  Plan {
    purpose: "feel her way to a birth at High Harle",
    stops: [
      at_home(okes, :sitting_up, ""),
      at_home(okes, :sitting_up, """
        Martha Oke is pinning it on. She’s wanted at a farm beyond High Harle, and can’t hurry in
        the dark.
        """),
      stop(:chapel_gate, :walking, """
        Martha can’t see its face, but she can feel it ticking. She keeps one hand on the wall.
        """),
      stop(:harle_road, :walking, """
        Martha has been in the ditch, and has held it clear of the water.
        """),
      stop(:harle_road, :searching, """
        Martha is feeling for the signpost, to read it with her fingers.
        """),
      stop(:harle_farm_gate, :walking, """
        Martha is at the farm gate, wet through, and can’t find the latch.
        """),
      stop(:harle_farm, :visiting, """
        Martha has hung it by the fire to dry. She has been given the soft chair.
        """),
      stop(:harle_farm, :visiting, """
        It’s in Martha’s lap. She has been five hours on the road, and is only resting her eyes.
        """),
    ],
    morning: stop(:harle_farm, :asleep, """
      Martha Oke is asleep at Harle farm, and nothing can wake her. One minute after I have set, too
      late for my counting, a baby will be delivered by a father who has only ever done lambs.
      Everyone will be well, and he will be telling it for the rest of his life.
      """),
    forks: [
      Fork {
        first: 1,
        last: 3,
        plan: martha_runs(),
        why: "My light gave Martha a good look at the road, and she picked up her skirts and ran.",
      },
    ],
  }
}

fn martha_runs() -> Plan {
  Plan {
    purpose: "run all the way to the farm",
    stops: [
      stop(:harle_farm, :visiting, """
        Martha has laid it on the washstand at the farm, and rolled up her sleeves. Every four
        minutes.
        """),
      stop(:harle_farm, :visiting, """
        Every two minutes. Martha has sent the father to count the spoons.
        """),
      stop(:harle_farm, :visiting, "Martha has forgotten all about it. Nearly there."),
      stop(:harle_farm, :visiting, "Martha has both hands full, and it ticks on by itself."),
      stop(:harle_farm, :visiting, "Any minute, says Martha, who has said so before."),
      stop(:harle_farm, :visiting, "Now, says Martha. Now, and again."),
    ],
    morning: stop(:harle_farm, :visiting, """
      Martha Oke was in good time, and has everything ready. One minute after I have set, too late
      for my counting, there will be a girl at Harle farm. They will ask Martha how she got there so
      fast, and when she tells them, they will decide on Selina.
      """),
  }
}
