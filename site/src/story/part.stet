// The shape of one person's part in the story.
import ../people { Gift }

// Some prose, marked with the gift that the player must already have for it to make sense.
pub data Passage { draws_on: Gift? = none, text: Text }

pub data Part {
  // The greeting hints at what they need, and the parting hands over their own gift.
  greeting: Text,
  // What the notebook keeps of the greeting: one sentence, with no hint of the cure.
  trouble: Text,
  // There is one reply to silence, and one to each of the other six gifts.
  replies: List<Passage>,
  parting: Text,
  // The letter that they get if they're missed has one of three subjects. It's written without
  // having heard anything above, so it can't know their trouble.
  salutation: Text,
  apology: Text,
  memory: Text,
  tidings: Text,
  signature: Text,
  // What is heard of them in the spring.
  left_undone: Text,
  put_right: Text,
}
