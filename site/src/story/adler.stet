import ./part { Part, Passage }

pub const lines = Part {
  greeting: """
    She knows you by your step, and tells you to stop scuffing. For forty years she has taught this
    town the oceans, in order of size.

    “You will see the sea on Thursday,” she says. “I never have. One was always saving for it, and
    then the school needed a stove.”
    """,
  trouble: "She has taught the oceans for forty years, and has never seen the sea.",
  replies: [
    Passage {
      text: """
        She has you recite the rivers of the country you are going to. You get as far as the fourth.
        “You will have to go and look, then,” she says, and you understand that you have passed.
        """,
    },
    Passage {
      draws_on: :cake,
      text: """
        She does not eat in the street. She eats the cake, however, in small corrections, until it
        is gone. “Your mother could never do fractions,” she says. “She always made the other
        person’s half larger.”
        """,
    },
    Passage {
      draws_on: :boatyard,
      text: """
        “The boatyard. Then he will need geometry after all.” She closes her eyes to enjoy it. “I
        told him that the day would come. I shall be at home to him on Tuesdays, and I shall not
        gloat for long.”
        """,
    },
    Passage {
      draws_on: :watch,
      text: """
        She runs her thumb round the rim of the watch and finds the dent. “I confiscated this,” she
        says. “Your father was timing how long I could talk about Portugal. Fifty-one minutes. I was
        rather proud.”
        """,
    },
    Passage {
      draws_on: :drawing,
      text: """
        She holds the drawing very close, and then asks you to describe it, as an exercise. You tell
        her that north is at the bottom and the school is bigger than the church. “An able child,”
        she says.
        """,
    },
    Passage {
      draws_on: :pawnshop,
      text: """
        “Pawned! And I once wrote on his report that he would never give anything his full
        attention.” She squares her gloves. “I shall send him a correction. It is the second that I
        have had to issue.”
        """,
    },
    Passage {
      draws_on: :ticket,
      text: """
        The ticket is in two halves, and the first is good for the river steamer, down to the coast
        and back, any day this year. You tear it off and fold her fingers round it.

        “That would be most irregular,” says Miss Adler. She does not open her hand. “Is it true
        about the smell? The books all mention a smell.”
        """,
    },
  ],
  parting: """
    She shakes your hand, and misses it the first time.

    “You had better know that my sight is going. By next winter I shall have to pay some child to
    read to me, and I can’t think of one who would do the voices. Stand up straight. I can still
    hear it when you don’t.”
    """,
  salutation: "Dear Miss Adler,",
  apology: """
    Please excuse my absence this evening. I was set a problem with seven bridges in it, and I now
    believe that it has no solution. I know that you will want to see my working.
    """,
  memory: """
    You once spun the globe and let me stop it with my finger, and I got nothing but water. The
    others laughed. You said, “Most of it is, and somebody has to go across.” I think that this is
    all your fault. Thank you.
    """,
  tidings: """
    I enclose the first half of Runa’s ticket, signed over. It is good for the river steamer, to the
    coast and back, any day this year. You have taught the sea for forty years, and it is time that
    it was inspected.
    """,
  signature: "Your pupil, sitting up straight",
  left_undone: """
    She asks you to describe the sea, in not fewer than three hundred words. She has given up the
    idea of checking.
    """,
  put_right: """
    She used the ticket in June, and stood in the sea up to her ankles for two hours. She reports
    that the textbooks are inadequate.
    """,
}
