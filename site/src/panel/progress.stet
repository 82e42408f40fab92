// How far the flock has come, and who led on each day.
import icons { Icon }
import ../game
import ../rules/formation { letter }

pub view Progress() {
  live days = game.journey.route.days()
  live flown = game.journey.flown.size

  <div class="progress">
    <h2>
      if game.journey.is_home() { "Home" } else { "Day {@flown + 1} of {@days}" }
    </h2>
    <ol aria-label="Each day's leader">
      for day in 0..@days {
        <li class.today={day == @flown} class.flown={day < @flown}>
          if game.journey.flown.get(day)?.formation.leader is some(leader) { {letter(leader)} }
        </li>
      }
    </ol>
    <button
      class="icon ghost"
      aria-label="Go back a day"
      data-tip="Go back a day"
      disabled={@flown == 0}
      on.click={game.go_back_a_day()}
    >
      <Icon name={icons.undo_2}/>
    </button>
  </div>
}
