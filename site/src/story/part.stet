// The shape of one person's part in the story.
import ../people { Gift }

// Some prose, marked with the gift that the player must already have for it to make sense.
pub data Passage { draws_on: Gift? = none, text: Text }

pub data Part {
  // The greeting hints at what they need, and the parting hands over their own gift.
  greeting: Text,
  // There is one reply to silence, and one to each of the other six gifts.
  replies: List<Passage>,
  parting: Text,
}
