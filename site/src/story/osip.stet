import ./part { Part, Passage }

pub const lines = Part {
  greeting: """
    The bridges took his trade, but he stands on this one every evening, to keep an eye on it. He
    was at the other oar on the night your father drowned.

    “I’ve not been past your mother’s door since,” he says. “She’d not want the reminder.”
    """,
  trouble: "He has not been past your mother’s door since the night your father drowned.",
  replies: [
    Passage {
      text: """
        He fills his pipe and doesn’t light it. Together you look at the place below the weir, where
        the water goes smooth. “It’s a good river, mostly,” he says. “I’d not like you to go off
        thinking otherwise.”
        """,
    },
    Passage {
      draws_on: :cake,
      text: """
        You unwrap the cake and give him the end slice. He turns it over, looking for the almonds,
        which he never could chew.

        “Every time?” he says. Every time, you tell him, for eleven years. He eats it very slowly,
        with his cap off. “What hour does she have the kettle on, these days?”
        """,
    },
    Passage {
      draws_on: :boatyard,
      text: """
        “The boatyard! They’ll teach him to build them too narrow.” He is more pleased than you have
        ever seen him. “I might look in. Just to stand at the back and suck my teeth.”
        """,
    },
    Passage {
      draws_on: :sight,
      text: """
        “Her sight, is it? That’s only fog,” he says. “You count your strokes and you listen for the
        bank.” He begins pacing out the bridge under his breath, so as to have the number ready for
        her.
        """,
    },
    Passage {
      draws_on: :drawing,
      text: """
        He holds the drawing at arm’s length. The child has put his ferry back on the river, in red
        crayon, though it was broken up before she was born. “Who told her it was red?” he says. “It
        was red.”
        """,
    },
    Passage {
      draws_on: :pawnshop,
      text: """
        “So that’s what he took into the pawnshop. I thought it was a small coffin.” He nods for
        some time. “There’s always one who stays on the bank and shoves. It’s the wetter job.”
        """,
    },
    Passage {
      draws_on: :ticket,
      text: """
        He reads the ticket front and back, as one in the trade. “I’ve had many a one step back off
        the boat,” he says. “It was never that they didn’t love the other passenger. It’s just that
        they lived here.”
        """,
    },
  ],
  parting: """
    From inside his coat he brings out your father’s watch.

    “He gave it me to hold, to keep it dry. I’ve wound it every night. There’s some scratching
    inside the back, about the little lad, but I was never a reader.”
    """,
  salutation: "Dear Osip,",
  apology: """
    You always said that bridges make people careless about how they’ll get back, and tonight I have
    proved it. In a boat I’d have reached you. I’m sorry to have left you standing on one of the
    things.
    """,
  memory: """
    You let me steer once, when I was seven, and we went round in a circle in front of the whole
    market. You told them that we were looking for something. I have often been grateful for that
    sentence, and I expect to need it.
    """,
  tidings: """
    Here is the end slice of Mam’s cake, a bit flat. You’ll see it has no almonds. She has baked it
    that way for eleven years, in case you should knock. The kettle goes on at four.
    """,
  signature: "Your old passenger",
  left_undone: """
    He still goes the long way round, so as not to pass your mother’s door. It adds a mile, and his
    knees are not what they were.
    """,
  put_right: """
    He comes for cake on Thursdays, and has mended the gate twice. They talk about your father, who
    is getting taller.
    """,
}
