// Sparks at the Doorknob: work out an office's flooring from the shocks that people got.
import widgets/tooltips
import ./game { game }
import ./views/chart { Statement }
import ./views/palette { Palette, Tools }
import ./views/plan { Plan }
import ./views/victory { Victory }

view Page() {
  live play = game(1)

  <div class="office">
    <main>
      <div class="room"><Plan play={@play}/></div>
      <div class="desk">
        <Tools play={@play}/>
        for person in @play.focus.people { <Statement play={@play} person={person}/> }
        if @play.is_solved { <Victory play={@play}/> } else { <Palette play={@play}/> }
      </div>
    </main>
    <tooltips.Tooltips/>
  </div>
}
