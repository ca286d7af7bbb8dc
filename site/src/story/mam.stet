import ./part { Part, Passage }

pub const lines = Part {
  greeting: """
    She has come out without her shawl, and she does up your top button, which was done up already.

    “Your brother will be next,” she says. “He hardly speaks at supper. I lie awake listening for
    him to start packing.”
    """,
  trouble: "She lies awake, afraid that your brother will be the next to go.",
  replies: [
    Passage {
      text: """
        You stand with her and say nothing, as the two of you have always done when it mattered. She
        licks her thumb and flattens your eyebrow. “There,” she says, as though that were the last
        thing keeping you.
        """,
    },
    Passage {
      draws_on: :boatyard,
      text: """
        You tell her about the boatyard: five years, signed in ink, and home every night for supper.

        She makes you say it twice. Then she sits down on the curb of the bridge, in her good skirt,
        and laughs until she has to borrow your sleeve. “Five years! And he let me buy the small
        sack of flour.”
        """,
    },
    Passage {
      draws_on: :watch,
      text: """
        She doesn’t take the watch. She only bends and puts her ear to your hand. “It still runs
        fast,” she says. “He was early for everything. He was early for the wedding, and helped them
        carry in the chairs.”
        """,
    },
    Passage {
      draws_on: :sight,
      text: """
        “Her sight? I thought she’d grown proud, passing me in the market.” Mam is quiet, going back
        over a whole year of mornings. “Well. I shall say my name first, after this, and say it
        loudly.”
        """,
    },
    Passage {
      draws_on: :drawing,
      text: """
        She finds your own roof in the drawing, and the crayon woman at the door with arms as long
        as oars. “Is that how I look?” she asks. You say that it’s how she looks from the end of the
        street.
        """,
    },
    Passage {
      draws_on: :pawnshop,
      text: """
        “Pawned it? That boy has eaten at my table since he was six, and never once been any use.”
        She blows her nose. “He’ll come on Sundays. He can have your chair, but I’ll not have him
        tipping it.”
        """,
    },
    Passage {
      draws_on: :ticket,
      text: """
        She reads the name on the ticket, and for once in her life has no opinion. “I hemmed two
        sets of sheets,” she says at last. “Take them both. You’ll be glad of a change, and it’s
        nobody’s business.”
        """,
    },
  ],
  parting: """
    She loads a warm parcel into your arms. It is the plum cake, already sliced.

    “The end without almonds is Osip’s. I bake it so every time, and eleven years he hasn’t come for
    it. Go on, now. Don’t turn round, I shall be making a face.”
    """,
  salutation: "Dear Mam,",
  apology: """
    I know you will have stood there until the lamps went out, and that you’ll tell the neighbors
    you only stepped out for air. I put you off because you were the one I couldn’t see how to do.
    It wasn’t that you came last.
    """,
  memory: """
    When I had the fever, you sat on the stairs all night shelling peas, so that I would hear
    somebody there. We had peas until Easter. If it’s bad on the crossing, that is the noise I mean
    to think of.
    """,
  tidings: """
    Tomas has signed on at the boatyard for five years, and will be home for supper every night of
    them. He hasn’t found out how to tell you, so for once I am telling tales on him in a good
    cause. Act surprised, and hide the best towels.
    """,
  signature: "Your child, with the top button done up",
  left_undone: """
    She slept badly all winter, listening for a second trunk on the stairs. Her letters are mostly
    about socks.
    """,
  put_right: """
    She complains for four pages of the boatyard tar on her towels. You have never known her so
    happy.
    """,
}
