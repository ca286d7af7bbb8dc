import ./part { Part, Passage }

pub const lines = Part {
  greeting: """
    He is lying along the parapet with his hat on his face. You have never before seen him with
    nothing to do with his hands.

    “I’ve given up music,” he says, through the hat. “No loss. Ten years I played at that window,
    and not one soul ever listened.”
    """,
  trouble: "He has given up music, sure that in ten years not one soul listened.",
  replies: [
    Passage {
      text: """
        You go through the old jokes, by number, to save time. “Twelve,” he says. “Four,” you say.
        He laughs so hard at four that he has to turn away and look at the river for a bit.
        """,
    },
    Passage {
      draws_on: :cake,
      text: """
        He eats the cake like someone who has been missing dinners. “I only ever made friends with
        you for your mother’s plums,” he says. “It got out of hand.”
        """,
    },
    Passage {
      draws_on: :boatyard,
      text: """
        “The boatyard? Good. I was afraid I’d have to be a steadying influence.” He sits up. “I’ll
        walk past at dinner time now and then. He can scowl at me. It’ll be something of yours to
        keep up.”
        """,
    },
    Passage {
      draws_on: :watch,
      text: """
        He holds the watch to his ear, and his foot starts going by itself. “Three hundred to the
        minute. That’s a polka,” he says. “Your father went about all his life with a polka in his
        pocket.”
        """,
    },
    Passage {
      draws_on: :sight,
      text: """
        “Her sight? But she came to the harvest dance, and sat at the back with her eyes shut. I
        thought it was disapproval.” He frowns. “It may have been disapproval as well.”
        """,
    },
    Passage {
      draws_on: :drawing,
      text: """
        You show him his window in the drawing. Yellow crayon notes pour out of it, across the yard
        and in at a smaller window, where it says ME LISNING. EVRY NITE.

        He takes the hat off his face. “Every night?” he says. “But I’ve been stopping in the middle
        of things. She’ll never have heard how they end.”
        """,
    },
    Passage {
      draws_on: :ticket,
      text: """
        He reads the name on the ticket and gives it back gently. “I had a speech ready for the pair
        of you,” he says. “It had a bit about swans.” You ask for it anyway, and he does it with one
        swan.
        """,
    },
  ],
  parting: """
    When he hugs you, a slip of paper falls out of his hat. It is from the pawnshop: one fiddle,
    with bow. The sum is exactly what the parish so mysteriously gave toward your fare.

    “Never saw it before,” he says. “Not even my hat.”
    """,
  salutation: "Kasimir, you wretch,",
  apology: """
    Twenty years of you being late for me, and I have paid it all back in one night. I thought that
    we’d have time, since we’ve always had so much of it to waste. I find that I’d have liked to
    waste a bit more.
    """,
  memory: """
    I keep thinking of the night we stole the bishop’s punt, and you insisted on singing, so that
    nobody would think we were stealing it. I have never been so well arrested. I don’t suppose that
    I shall be again.
    """,
  tidings: """
    Pia has made me a drawing of the town, and you should know that the best part is your window.
    Notes pour out of it and in at hers, where it says ME LISNING. EVRY NITE. You have had a full
    house for years. Kindly behave accordingly.
    """,
  signature: "Yours, in spite of everything",
  left_undone: """
    He has a stool at the grain office, and is said to be punctual. His window stays shut, and the
    yard is very quiet.
    """,
  put_right: """
    He has been at his window every night since he heard of the drawing, with whatever he can get a
    tune from. He goes right through to the end.
    """,
}
