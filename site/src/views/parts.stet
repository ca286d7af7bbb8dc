// Small pieces that several scenes share.
import icons { Icon }
import ../people { Gift }
import ../script { paragraphs }

pub view Prose(text: Str) {
  for i, paragraph in paragraphs(text) key i { <p>{paragraph}</p> }
}

table drawing_of(gift: Gift?) -> icons.Drawing {
  some(:cake)     => icons.cake_slice
  some(:boatyard) => icons.sailboat
  some(:watch)    => icons.clock_10
  some(:sight)    => icons.glasses
  some(:drawing)  => icons.map
  some(:pawnshop) => icons.music
  some(:ticket)   => icons.ticket
  none            => icons.ellipsis
}

// None stands for silence.
pub view GiftIcon(gift: Gift?) {
  <span class="gift-icon"><Icon name={drawing_of(gift)}/></span>
}
