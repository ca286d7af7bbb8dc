import ./part { Part, Passage }

pub const lines = Part {
  greeting: """
    He is fifteen, and is dropping stones off the parapet as though the river had insulted him.

    “You at least remember Father,” he says. “I was four. I don’t know that he ever noticed me. And
    now the only one who could tell me is off to be foreign.”
    """,
  trouble: "He is too young to remember Father, and doubts that Father ever noticed him.",
  replies: [
    Passage {
      text: """
        You pick out a stone and drop it after his. He drops another. You go on by turns until there
        are none left, and he has moved, a stone at a time, near enough for your shoulders to touch.
        """,
    },
    Passage {
      draws_on: :cake,
      text: """
        He says he isn’t hungry, and eats two slices of the cake with his back to you. “She put in
        extra plums,” he says thickly. “She never puts in extra plums for people who stay.”
        """,
    },
    Passage {
      draws_on: :watch,
      text: """
        You open the back of the watch. Scratched inside with a nail is a list: Tomas sat up. Tomas,
        first tooth. Tomas said boat. Each has its hour and its minute.

        He reads it until the light is no good. “He timed me,” he says. He makes you hold it still
        while he copies every line onto his arm.
        """,
    },
    Passage {
      draws_on: :sight,
      text: """
        “She can’t have lost her sight. She caught me with a frog last spring, from across the
        room.” He thinks. “It did croak,” he admits. After a while he asks who splits her firewood.
        """,
    },
    Passage {
      draws_on: :drawing,
      text: """
        In the drawing he is a black crayon scribble with two boots. “That’s not fair,” he says.
        Then he sees that the scribble is holding hands with you, and he doesn’t say whether that is
        fair or not.
        """,
    },
    Passage {
      draws_on: :pawnshop,
      text: """
        “He pawned the fiddle? To help you leave?” Tomas turns this over, looking for the trick in
        it. “I’d have pawned something to make you stay,” he says. “I looked. I haven’t got
        anything.”
        """,
    },
    Passage {
      draws_on: :ticket,
      text: """
        He looks at the spare ticket for a long time, and you let him. “No,” he says, and seems
        surprised. “No. I only wanted to be asked. Put it away before it gets wet.”
        """,
    },
  ],
  parting: """
    “I’ve signed on at the boatyard,” he says, when you have already turned to go. “Five years. So
    I’m staying, somebody has to. I haven’t told them at home.”

    He hits you on the arm, hard enough to last the voyage.
    """,
  salutation: "Tomas,",
  apology: """
    You’ll say you weren’t waiting, so I won’t say I’m sorry that you waited. I took a wrong turn,
    or too many right ones. You may have my bed, my knife and the last word.
    """,
  memory: """
    You won’t remember the flood, when I carried you up to the loft in the bread crock. You weren’t
    frightened at all. You thought I had arranged it. I have been trying ever since to be the person
    you thought I was.
    """,
  tidings: """
    I have Father’s watch, and I’ve had the back off it. He scratched a list in there with a nail.
    Tomas sat up. Tomas, first tooth. Tomas said boat. Each one has the hour and the minute. It is
    all you, right round to the hinge, so try not to be unbearable.
    """,
  signature: "Your elder and better",
  left_undone: """
    He adds one line to the foot of Mam’s letter. It asks whether Father ever said anything about
    him, and it has been crossed out.
    """,
  put_right: """
    He has started a list of his own, with hours and minutes, like the one in the watch. The first
    entry is the moment your steamer went round the bend.
    """,
}
