import ./part { Part, Passage }

pub const lines = Part {
  greeting: """
    She is nine, and supposed to be in bed. All winter you have been teaching her to read on the
    back stairs.

    “Aunt says I’m for the laundry once you’ve gone, because reading doesn’t bring anything in.” She
    kicks the railing. “We were only on chapter six.”
    """,
  trouble: "Once you have gone she is for the laundry, with her book stopped at chapter six.",
  replies: [
    Passage {
      text: """
        You lift her up to spit off the bridge, which is forbidden, and you both run to the other
        side to see it come out. “That’ll get to the sea before you,” she says. “Look out for it.”
        """,
    },
    Passage {
      draws_on: :cake,
      text: """
        She picks the plums out of her slice of cake and lines them up on the railing, to eat last.
        One falls in the river. “That one’s emigrated,” she says, and looks to see whether she’s
        allowed to laugh.
        """,
    },
    Passage {
      draws_on: :boatyard,
      text: """
        “If Tomas is at the boatyard, he can make me a boat, and I can come on Saturdays.” You
        explain how far it is. She listens carefully. “Every other Saturday,” she says.
        """,
    },
    Passage {
      draws_on: :watch,
      text: """
        You show her on the watch what time it will be where you are going. “So when I’m in bed,
        you’ll still be having today?” She thinks about it. “Then don’t use it all.”
        """,
    },
    Passage {
      draws_on: :sight,
      text: """
        You tell her that Miss Adler’s sight is failing, and that she will pay somebody to read
        aloud. Somebody who does the voices.

        “Pay? Money? For reading?” Pia has gone quite white. “I do the voices. I do the wolf so that
        Aunt has to leave the room.” She is already practicing her curtsy.
        """,
    },
    Passage {
      draws_on: :pawnshop,
      text: """
        You have to explain what a pawnshop is. “So it’s a sort of prison for things,” she says,
        “and the fiddle didn’t even do anything.” She asks if it’s allowed visitors.
        """,
    },
    Passage {
      draws_on: :ticket,
      text: """
        She spells out the whole ticket, even the small print. “Not trans-fer-able without
        con-sent.” It is the longest word she has ever got to the end of, and she is sorry that it’s
        on such a sad thing.
        """,
    },
  ],
  parting: """
    She pulls a crayon drawing out of her stocking. It is the whole town, with everybody in it, and
    across the top it says HOW TO GET BACK.

    “That’s Kasimir’s window, with the notes coming out. I did that part best. Don’t fold it on
    anyone’s face.”
    """,
  salutation: "DEAR PIA,",
  apology: """
    I said I would come and I did not. That is called a broken promise, and you may be as cross as
    you like. I have used short words so that you can be cross all by yourself.
    """,
  memory: """
    The first word you ever read was EELS, on a barrel, and you screamed it. A man dropped his
    basket. Wherever I go, there will be words on things, and I shall think of you screaming them.
    """,
  tidings: """
    This is a secret and a job. Miss Adler’s sight is going, and she will pay real pennies for
    someone to read to her. It has to be someone who does the voices. Wash your neck, take our book,
    and go and knock. Do not let her start you at the beginning.
    """,
  signature: "YOUR FRIEND ON THE STAIRS",
  left_undone: """
    She is at the laundry now. She sends a page with her name on it, a little less well made than it
    used to be.
    """,
  put_right: """
    She is Miss Adler’s sight from four until six, at twopence a day. She has finished the book, and
    writes to spoil the ending.
    """,
}
