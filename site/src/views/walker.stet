// Someone crossing the plan, whose hair rises with their charge.
import ../parade { Walk }
import ../rules/puzzle { Puzzle }
import ../rules/rehearsal { rehearse }
import ../sound
import ../staff { who }
import ./geometry { Point, center_of, point_along, starburst }

const ms_per_step = 420.0
const time_to_linger = 1.5s

pub view Walker(puzzle: Puzzle, walk: Walk, on.finish) {
  live footfalls = rehearse(walk.strip)
  live points = puzzle.routes[walk.person].spots(puzzle.grid).map(center_of)
  var position = 0.0
  live steps_taken = @position.floor().to_int_clamped(0, @footfalls.size - 1)

  task stride {
    end = F64(@footfalls.size - 1)
    var last_frame = await Window.next_frame()
    while @position < end {
      now = await Window.next_frame()

      // A hidden tab gets no frames, so a long gap counts as a short one.
      @position = min(@position + min(now - last_frame, 100.0) / ms_per_step, end)
      last_frame = now
    }

    await sleep(time_to_linger)
    await on.finish()
  }

  task crackle {
    restart on @steps_taken

    spark = @footfalls[@steps_taken].spark
    if spark > 0 { sound.crack(spark) }
  }

  <g class="walk" style.color={who(walk.person).color}>
    <Face at={point_along(@points, @position)} charge={@footfalls[@steps_taken].charge}/>
    for step in 0..=@steps_taken if @footfalls[step].spark > 0 {
      <Spark at={point_along(@points, F64(step))} size={@footfalls[step].spark}/>
    }
  </g>
}

view Face(at: Point, charge: Int) {
  <g class="face" transform="translate({at.text()})">
    <circle class="aura" r={19 + 6 * min(charge, 5)}/>
    for angle in [-44, -22, 0, 22, 44] {
      <path class="hair" d="M0-18v{-5 - 7 * min(charge, 5)}" transform="rotate({angle})"/>
    }
    <circle class="head" r="21"/>
    <text>"{charge}"</text>
  </g>
}

view Spark(at: Point, size: Int) {
  <g transform="translate({at.text()})">
    <g class="spark">
      <circle r="40"/>
      <path d={starburst} transform="scale({0.6 + 0.1 * F64(min(size, 5))})"/>
      <text>"{size}"</text>
    </g>
  </g>
}
