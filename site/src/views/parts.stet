// Small pieces that several scenes share.
import icons { Icon }
import ../people { Gift }
import ../script { paragraphs }

pub view Prose(text: Str) {
  for i, paragraph in paragraphs(text) key i { <p>{paragraph}</p> }
}

// A button for a step that can't be taken back. The second half of a double click would land on
// whatever the next scene has in the same place, so it's ignored.
pub view StepButton(on.step, children: view(), ...button) {
  <button on.click={if event.click_count <= 1 { on.step() }} ...>
    children()
  </button>
}

table drawing_of(gift: Gift?) -> icons.Drawing {
  some(:cake)     => icons.cake_slice
  some(:boatyard) => icons.sailboat
  some(:watch)    => icons.clock_10
  some(:sight)    => icons.glasses
  some(:drawing)  => icons.map
  some(:pawnshop) => icons.music
  some(:ticket)   => icons.ticket
  none            => icons.ellipsis
}

// None stands for silence.
pub view GiftIcon(gift: Gift?) {
  <span class="gift-icon"><Icon name={drawing_of(gift)}/></span>
}
