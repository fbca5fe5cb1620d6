// The bar along the top of the page.
import icons { Icon }
import ../rules/building { FloorNumber, title_of }
import ../sound
import ./instructions { Instructions }
import ./lift { Lift }

pub view Masthead(number: FloorNumber) {
  var is_in_lift = false
  var is_reading = false

  <header>
    <h1><Icon name={icons.zap}/>"Sparks at the Doorknob"</h1>
    <button class="floor" aria-haspopup="dialog" on.click={@is_in_lift = true}>
      "Floor {number}: {title_of(number)}"<Icon name={icons.chevrons_up_down}/>
    </button>
    <button class="ghost" on.click={@is_reading = true}>"How to play"</button>
    <button
      class="ghost icon"
      aria-label="Sound"
      data-tip="Sound"
      aria-pressed={sound.is_on}
      on.click={sound.toggle()}
    >
      <Icon name={if sound.is_on { icons.volume_2 } else { icons.volume_x }}/>
    </button>
  </header>
  if @is_reading { <Instructions on.close={@is_reading = false}/> }
  if @is_in_lift { <Lift current={number} on.close={@is_in_lift = false}/> }
}
