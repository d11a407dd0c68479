// Ida has a place at the nursing school in the city, and hasn't been able to say so.
import ../rules/plan { Fork, Plan }
import ./tale { stop }

const note = "“Gone to be a nurse. Sorry. The hens need grit.”"

pub fn plan() -> Plan {
  Plan {
    purpose: "slip away to the three o’clock train",
    tokens: [:note_under_teapot],
    stops: [
      stop(:far_chair, :sitting_up, """
        It’s up Ida’s sleeve: Coldwater to the city, three in the morning, one way.
        """),
      stop(:far_chair, :sitting_up, """
        Ida is using it to keep her place in a book. She is on the fifth try at a note, and means to
        go at eleven.
        """),
      stop(:far_chair, :sitting_up, """
        Ida has put the note under the teapot. She has her bag in one hand and her shoes in the
        other.
        """),
      stop(:valley_end, :walking, """
        It’s in Ida’s glove, at the end of the valley. She is glad of the dark, since there’s
        nothing to look back at.
        """),
      stop(:pass, :walking, """
        Ida is at the top of the pass, saying over the bones of the hand. They will ask her on
        Monday.
        """),
      stop(:platform, :waiting, """
        Ida is an hour early at Coldwater Halt. She has thought of what she should have put, and
        it’s too dark to write.
        """),
      stop(:carriage, :on_the_train, """
        It has a hole punched in it. Ida has a corner seat, facing forward.
        """),
      stop(:carriage, :on_the_train, """
        Ida has seen her first street lamp, and turned to tell someone.
        """),
    ],
    morning: stop(:carriage, :on_the_train, """
      Ida’s chair is empty. They have found the note under the teapot: {note} Joss reads it twice,
      and turns it over in case there’s more. She will be a very good nurse, and it will be
      Christmas before any of them knows what to say.
      """),
    forks: [
      Fork {
        first: 2,
        last: 2,
        plan: front_door(),
        why: """
          My light fell on Ida’s bag. The broken strap had been mended, in her father’s big
          stitches. He had known for weeks, and she turned back to say goodbye.
          """,
      },
      Fork {
        first: 3,
        last: 3,
        plan: stay(),
        why: """
          Ida had counted on the dark. When my light came she looked back, and there was the way
          home, with every stone that she knew in it. She sat down.
          """,
      },
      Fork {
        first: 4,
        last: 5,
        plan: letter(),
        why: """
          My light was bright enough to write by. Ida found a pencil, and decided that there would
          be other trains.
          """,
      },
    ],
  }
}

fn front_door() -> Plan {
  Plan {
    purpose: "wait up, and leave by daylight",
    tokens: [:ida_in_chair, :bag_on_knees],
    stops: [
      stop(:far_chair, :sitting_up, """
        It’s on the kitchen table, face up, where anyone could see it. Ida has put the note in the
        stove.
        """),
      stop(:far_chair, :sitting_up, """
        Ida has found something else in the bag: two pounds, in a twist of paper marked “for books”.
        """),
      stop(:far_chair, :sitting_up, """
        Ida has discovered that nobody else is in bed either. She has filled the kettle.
        """),
      stop(:far_chair, :sitting_up, """
        It has just run out. Ida listens for the whistle, and doesn’t mind.
        """),
      stop(:far_chair, :baking, """
        It has flour on it. Ida is making enough bread to last them until Thursday.
        """),
    ],
    morning: stop(:far_chair, :sitting_up, """
      Ida is in her chair with the bag on her knees. “You mended my strap,” she says. “Well, it
      wouldn’t have got you to the city,” says Joss. That is the whole conversation, and it’s enough
      for them both. She will go by the noon train, and they will all walk her over the pass.
      """),
  }
}

fn stay() -> Plan {
  Plan {
    purpose: "let the train go, and come home",
    tokens: [:ida_in_chair, :bag_behind_door],
    stops: [
      stop(:valley_end, :resting, """
        Ida sits on a wall, folding it smaller and smaller. There’s still time, if she starts now.
        """),
      stop(:valley_end, :resting, """
        There is no longer time. Ida has made it into a very small boat.
        """),
      stop(:bridge, :resting, """
        Ida hears the whistle from the bridge, and drops the boat in on the upstream side.
        """),
      stop(:far_chair, :sitting_up, """
        It’s on its way to the sea. Ida has taken her note from under the teapot.
        """),
    ],
    morning: stop(:far_chair, :sitting_up, """
      Ida is in her chair, cutting bread, with mud on her good shoes. Nobody knows that she went.
      Joss sees the bag behind the door, and looks for a moment as if he had dropped something. The
      school takes new girls every autumn. Next year I will try to be more careful where I look.
      """),
  }
}

fn letter() -> Plan {
  Plan {
    purpose: "write a proper letter, and take a later train",
    tokens: [:note_under_teapot],
    stops: [
      stop(:platform, :resting, """
        Ida is using it as a ruler. She has the bag on her knees for a desk, and is on her third
        page.
        """),
      stop(:platform, :resting, """
        Ida has put in the part about being frightened, and the part about Grandad.
        """),
      stop(:carriage, :on_the_train, """
        The guard has let it do for the later train. Ida’s letter is going the other way, with the
        milk.
        """),
    ],
    morning: stop(:carriage, :on_the_train, """
      Ida’s chair is empty, and the note under the teapot says only {note} It is a bad few minutes.
      But the milk cart is already on the pass, with six pages tucked between the churns, and Joss
      will carry those in his hat until they fall apart.
      """),
  }
}
