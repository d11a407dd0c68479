// Bees have to be told when their keeper dies. Nan hasn't told Abel's, and has sold them instead.
import ../rules/plan { Fork, Plan }
import ./tale { stop }

pub fn plan() -> Plan {
  Plan {
    purpose: "stop up the hives for the buyer",
    stops: [
      stop(:stove_chair, :sitting_up, """
        It’s for tying on the hives when their keeper dies. It has been in Nan’s apron since April.
        """),
      stop(:stove_chair, :sitting_up, """
        Nan winds it round one finger, and unwinds it. She will go down to the orchard at eleven.
        """),
      stop(:stove_chair, :sitting_up, """
        Nan has taken it out of her apron to make room for rags and string. Then she has put it
        back.
        """),
      stop(:orchard_gate, :waiting, """
        Nan is at the orchard gate. You have to knock on each hive and say it aloud, and she has
        never said it aloud.
        """),
      stop(:hives, :working, """
        Nan is stopping up the first hive with rag, quietly, so that they won’t wake and ask.
        """),
      stop(:hives, :working, """
        Nan has stopped up the second. She rests her hand on the third, which is warm.
        """),
      stop(:hives, :resting, """
        All three are done. Nan sits on Abel’s upturned bucket, with the ribbon still in her apron.
        """),
      stop(:lane_foot, :walking, """
        Nan has used it to tie up her hair. It’s a perfectly good ribbon.
        """),
    ],
    morning: stop(:stove_chair, :sitting_up, """
      Nan has the kettle on. The man will come for the hives at six, and she will give him tea and
      count the money. The bees will do well in Merrow. They will go on thinking that Abel is just
      about to come down the path, and she finds that she likes there being somewhere where that’s
      so.
      """),
    forks: [
      Fork {
        first: 2,
        last: 4,
        plan: told(),
        why: """
          My light made it the kind of night on which Abel used to walk her to the orchard. Nan said
          so, out loud, and found that she might be able to say the rest.
          """,
      },
      Fork {
        first: 5,
        last: 7,
        plan: one_hive(),
        why: """
          My light showed Nan one bee on her sleeve, who had been shut out and had come along with
          her. She couldn’t very well leave it like that.
          """,
      },
    ],
  }
}

fn told() -> Plan {
  Plan {
    purpose: "tell the bees",
    stops: [
      stop(:hives, :working, """
        Nan knocks on each hive with the door key. “Abel’s dead,” she says. “You’ll have to make do
        with me.”
        """),
      stop(:hives, :resting, """
        It’s cut in three, and tied on the hives. They are humming, and Nan is listening to the
        answer.
        """),
      stop(:orchard_gate, :resting, "Nan is chalking NOT FOR SALE on the orchard gate."),
      stop(:loft, :asleep, "Nan has got into bed, in the middle, and is asleep."),
      stop(:loft, :asleep, "Nan is snoring. It’s the best night that she has had since April."),
    ],
    morning: stop(:stove_chair, :sitting_up, """
      Nan’s apron pocket is empty. “Somebody will have to tell that man he’s had a wasted journey,”
      she says. “And I’ll want Abel’s veil taken in.” Then she says his name again, for no reason,
      just in the course of things, and passes the butter.
      """),
  }
}

fn one_hive() -> Plan {
  Plan {
    purpose: "keep one hive back",
    stops: [
      stop(:hives, :working, """
        Nan has opened the smallest hive to let the bee in. She whispers something to it as it goes.
        """),
      stop(:lane_foot, :walking, """
        It’s tied on the smallest hive. Nan is walking home with her hands in her empty pocket.
        """),
    ],
    morning: stop(:stove_chair, :sitting_up, """
      “He can have two,” says Nan. “The little one’s not fit to travel.” Nobody argues. She has told
      just the one bee, and only in a whisper, but bees are terrible gossips and it will be all over
      the country by noon. Kit is to have the honey.
      """),
  }
}
