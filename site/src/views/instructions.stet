// How to play.
import icons { Icon }
import widgets/dialog
import widgets/shortcuts
import ../keyboard
import ../rules/charge { Material }
import ../rules/rehearsal { rehearse }
import ./flooring { Swatch }

const example: List<Material?> = [:carpet, :wood, :carpet, :metal, :metal, :carpet]

pub view Instructions(on.close) {
  <dialog.Dialog class="instructions" aria-label="Instructions" on.close={on.close()}>
    <header>
      <h2>"Everyone keeps getting zapped"</h2>
      <button class="ghost icon" aria-label="Close" on.click={on.close()}>
        <Icon name={icons.x}/>
      </button>
    </header>
    <p>
      "Each person has drawn their route and listed their sparks, in order. "
      "Fill in the flooring where the routes cross, so that every list comes out exactly."
    </p>
    <p>
      <b>"Carpet"</b>" adds one charge, and "<b>"wood"</b>" changes nothing. "
      <b>"Metal"</b>" releases it all as a spark, and so does the "<b>"doorknob"</b>". "
      "With no charge there's no spark, so this walk's list is 2, 1."
    </p>
    <Example/>
    <p>
      "The doorknob's spark may be zero. Then it isn't listed, and the list's last spark came from metal."
    </p>
    <p>
      "A chart shows every charge that someone could have after each step. "
      "Carpet climbs, wood stays level and metal drops. A solid line is certain, and a dashed one is only possible."
    </p>
    <p>
      "To note what a gap can't be, turn on the "
      <b>"Pencil"</b>
      " (key P) and choose that material. "
      "Choose it again to restore it. The charts leave out whatever you've struck off, so what one route rules out narrows the other. "
      "Marks cost nothing and aren't checked, and you can still lay a struck material."
    </p>
    <p>
      <b>"Ink in"</b>" (key I) lays every gap that your marks leave just one material. "
      "It's one step for Undo, and the tiles count as if you'd laid them one by one."
    </p>
    <p>
      "Each floor has one answer, and you never need to guess. A tile that breaks someone's list is a "
      <b>"shock"</b>". Finish with no shocks and no hints for a flawless floor."
    </p>
    <details>
      <summary>"Keys"</summary>
      <shortcuts.Sheet commands={keyboard.commands}/>
    </details>
  </dialog.Dialog>
}

view Example() {
  <ol class="example" aria-label="An example walk">
    for at, footfall in rehearse(example)[1..] key at {
      <li>
        if example.get(at) is some(material) {
          <Swatch material={material}/>
        } else {
          <Icon name={icons.door_closed}/>
        }
        if footfall.spark > 0 {
          <b><Icon name={icons.zap}/>"{footfall.spark}"</b>
        } else {
          <span>"{footfall.charge}"</span>
        }
      </li>
    }
  </ol>
}
