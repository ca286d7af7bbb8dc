import ./part { Part, Passage }

pub const lines = Part {
  greeting: """
    Until March it was going to be the two of you. She is standing where you first talked of it,
    with a tea tin under her arm.

    “It’s what I saved for our first winter there. I can’t spend it and I can’t look at it. I keep
    wishing it would turn out to have been for something.”
    """,
  trouble: "She can neither spend nor look at what she saved for your first winter together.",
  replies: [
    Passage {
      text: """
        You have both said everything, several times, and some of it in the street. So you hold the
        cold railing, with your hands an inch apart, and find that you aren’t angry. It’s a pity. It
        would have been easier to pack.
        """,
    },
    Passage {
      draws_on: :cake,
      text: """
        “She’d let me have that? After everything?” Runa takes the smallest slice of the cake. “She
        was going to teach me it. She said I’d need it over there, for when you went quiet.”
        """,
    },
    Passage {
      draws_on: :boatyard,
      text: """
        “The boatyard. So he’s a stayer too.” She almost smiles. “People think it’s what happens if
        you don’t decide. I’m glad that somebody else will know it’s a thing you do.”
        """,
    },
    Passage {
      draws_on: :watch,
      text: """
        She asks the time, and you open the watch, and she puts her hand over its face. “No,” she
        says. “I’ve changed my mind.” You stay like that for what may be quite a while.
        """,
    },
    Passage {
      draws_on: :sight,
      text: """
        “Her sight! She put us at the same desk, you know, because we were the two who looked out of
        the window.” Runa shakes her head. “You were looking at the distance. I was looking at the
        street.”
        """,
    },
    Passage {
      draws_on: :drawing,
      text: """
        The drawing has you on the steamer and her on the quay, and one crayon line from your hand
        to hers, right across the water. “It’s probably a mooring rope,” says Runa. You agree that
        it probably is.
        """,
    },
    Passage {
      draws_on: :pawnshop,
      text: """
        You tell her what is hanging in the pawnshop, and why. She asks how much. Then she opens the
        tin and counts, and counts again, and there is enough, with some over for strings.

        “So it does get you there after all,” she says. “It just goes the long way round.” She holds
        the tin quite differently now.
        """,
    },
  ],
  parting: """
    She tucks her steamer ticket into your breast pocket, and pats it flat.

    “They won’t refund it. I’ve signed the back, so it’s good for anyone who wants to see the sea. I
    did want to want to, you know. I tried very hard.”
    """,
  salutation: "Runa,",
  apology: """
    You’ll think I stayed away to punish you, and I can’t bear that to be the last thing you think.
    It was only the bridges. You were right to stay and I am right to go, and I wish that one of us
    had been wrong.
    """,
  memory: """
    Do you remember the winter the river froze, and we walked straight across, anywhere we liked,
    back and forth, all afternoon? I have been thinking tonight that we didn’t know what a luxury
    that was.
    """,
  tidings: """
    I never could keep a thing from you. Kasimir pawned his fiddle to pay my fare, and it is hanging
    in the shop by its neck. He denies it, of course. I’m not asking. I can do nothing about it from
    a boat, and I wanted it known by somebody who will pass that window.
    """,
  signature: "Yours, as far as it reaches",
  left_undone: """
    She writes once, kindly, about the weather. The tea tin is still on her shelf, behind the things
    she uses.
    """,
  put_right: """
    She bought the fiddle out of pawn, and left it on a certain doorstep with no note. She keeps tea
    in the tin now.
    """,
}
