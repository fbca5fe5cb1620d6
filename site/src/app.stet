// Sparks at the Doorknob: work out an office's flooring from the shocks that people got.
import ./game { game }
import ./views/plan { Plan }

view Page() {
  live play = game(1)

  <main class="flow"><Plan play={@play}/></main>
}
