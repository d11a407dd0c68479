// Joss has lost his father's old ewe. She is at the chapel until midnight, and then follows the
// bell.
import ../rules/plan { Fork, Plan }
import ./tale { stop }

pub fn plan() -> Plan {
  Plan {
    purpose: "search the fell for the old ewe",
    tokens: [:ewe_outside, :bell_on_dresser],
    stops: [
      stop(:by_the_door, :sitting_up, """
        Joss found it on a hedge this afternoon. He keeps a thumb on the clapper.
        """),
      stop(:lane_top, :searching, """
        Joss rings it at the top of the lane, and listens, and feels a fool.
        """),
      stop(:fold, :searching, """
        Joss counts the fold by feel. It comes to the same as it did at teatime.
        """),
      stop(:fell, :searching, "Joss has just spoken kindly, and at some length, to a boulder."),
      stop(:tarn, :searching, """
        Joss stands at the tarn. He is calling her the way his father did, on two notes, and can’t
        get the second.
        """),
      stop(:thorn, :searching, """
        Joss has stopped ringing it. It goes on by itself, in his pocket, at every other step.
        """),
      stop(:fold, :searching, """
        Joss tries the fold again. Twice he thinks he hears something behind him, and twice it stops
        when he does.
        """),
      stop(:lane_top, :walking, "Joss is coming down, and practising how to tell his mother."),
    ],
    morning: stop(:by_the_door, :sitting_up, """
      Joss sets the bell on the dresser. “I looked everywhere,” he says, and Nan says she knows he
      did. He will be sorry for about another hour. Out in the lane, where nobody has looked yet,
      something that has followed that bell for miles is eating the fence.
      """),
    forks: [
      Fork {
        first: 0,
        last: 1,
        plan: tracks(),
        why: """
          My light showed Joss a line of small hoofprints. They went toward the bridge, and not the
          fell at all, so he followed them.
          """,
      },
      Fork {
        first: 2,
        last: 5,
        plan: rest(),
        why: """
          My light showed Joss how much hill there was, and that he could not search it all. He gave
          up, for the first time since spring.
          """,
      },
      Fork {
        first: 6,
        last: 7,
        plan: followed(),
        why: """
          My light gave Joss a shadow, and there was a second shadow just behind it, rounder than
          his. He turned round.
          """,
      },
    ],
  }
}

fn tracks() -> Plan {
  Plan {
    purpose: "follow the hoofprints, as far as the chapel gate",
    tokens: [:ewe_indoors, :bell_on_ewe],
    stops: [
      stop(:bridge, :searching, """
        Joss finds a wisp of wool on the bridge. He has begun to guess where she’s gone, and is
        walking more slowly.
        """),
      stop(:chapel_gate, :waiting, """
        Joss is at the chapel gate, which he has not been through since April. It’s too dark to go
        in, he decides.
        """),
      stop(:chapel_gate, :waiting, """
        Joss rings it over the chapel wall, very softly, because of where he is.
        """),
      stop(:chapel_gate, :waiting, """
        Joss has mended the latch of the chapel gate, from the outside.
        """),
      stop(:chapel_gate, :working, """
        Duchess has come out in her own time. Joss buckles the bell on her with his back to the
        graves.
        """),
      stop(:bridge, :walking, "It is back on Duchess, and crossing the bridge at her pace."),
      stop(:pump, :resting, "Joss works the pump while Duchess drinks."),
    ],
    morning: stop(:by_the_door, :sitting_up, """
      Duchess is in the kitchen, which is not allowed. “Where was she?” Nan asks. “Oh,” says Joss,
      “up Chapel Row way,” and gets very busy with his laces. He will go in at that gate one day. He
      has at least seen to the latch.
      """),
    forks: [
      Fork {
        first: 2,
        last: 4,
        plan: grave(),
        why: """
          Joss had been telling himself that it was too dark to go into a chapel yard. By my light
          he could see every stitch in his boots, and had no excuse.
          """,
      },
    ],
  }
}

fn grave() -> Plan {
  Plan {
    purpose: "go in to his father’s grave",
    tokens: [:ewe_indoors, :bell_on_ewe],
    stops: [
      stop(:chapel_yard, :resting, """
        Duchess is lying on the newest grave, chewing. Joss has sat down on the other side of it.
        """),
      stop(:chapel_yard, :resting, """
        Joss is telling his father the price of hay. It’s what they always talked about.
        """),
      stop(:chapel_yard, :resting, """
        Joss has finished with hay, and gone on to things they never talked about.
        """),
      stop(:bridge, :walking, "It is back on Duchess, and crossing the bridge at her pace."),
      stop(:pump, :resting, "Joss washes his face at the pump. Duchess looks the other way."),
    ],
    morning: stop(:by_the_door, :sitting_up, """
      Duchess is in the kitchen, which is not allowed. Joss has grass stains on both knees. “She was
      with Dad,” he says. “It’s a good spot, isn’t it? You can see the hay.” Nan, who has been
      asking him to go since April, says only that you can.
      """),
  }
}

fn rest() -> Plan {
  Plan {
    purpose: "stop looking, and sit down",
    stops: [
      stop(:thorn, :resting, """
        Joss sits under the thorn tree with it in his lap. He is crying, and it isn’t about a sheep.
        """),
      stop(:thorn, :resting, """
        Joss has hung it on the thorn tree, where the wind can have the ringing of it.
        """),
      stop(:thorn, :resting, """
        It rings now and then above his head. Joss is lying in the heather, doing nothing at all.
        """),
      stop(:fold, :walking, "It is a long way behind him now. Joss is whistling, on two notes."),
      stop(:lane_top, :walking, """
        Joss can just hear it from the top of the lane. He doesn’t turn round.
        """),
    ],
    morning: stop(:by_the_door, :sitting_up, """
      Joss comes in with no ewe and no bell, and eats four slices of bread standing up. His eyes are
      red and he looks five years younger. Duchess will not be coming home. She has found her bell
      on the thorn tree, and will live beneath it, wild and disagreeable, to a great age.
      """),
  }
}

fn followed() -> Plan {
  Plan {
    purpose: "bring Duchess home",
    tokens: [:ewe_indoors],
    stops: [
      stop(:lane_top, :resting, """
        Joss is sitting in the lane with his arms round a sheep, calling her every name he knows.
        """),
    ],
    morning: stop(:by_the_door, :sitting_up, """
      Duchess is in the kitchen, which is not allowed. “Behind me,” Joss keeps saying. “Half the
      night. Right behind me.” Nan starts to laugh, and has to hold on to the stove. Nobody has
      heard that noise since April, and the cat leaves the room.
      """),
  }
}
