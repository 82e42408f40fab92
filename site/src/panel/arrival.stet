// What's shown once the flock is home.
import ../game
import ../rules/course { Course }
import ./feathers { Feather }

pub view Arrival() {
  live score = game.trip.score(game.journey.route)

  <section class="arrival" aria-label="Result">
    <h2 role="status">"All nine are home"</h2>
    <ul>
      <Goal
        is_met={true}
        title="Every goose took its turn"
        detail="{game.journey.flown.size} days, and nobody wore out"
      />
      <Goal
        is_met={not @score.was_helped}
        title="Find your own way"
        detail={if @score.was_helped { "You had help this time" } else { "You needed no hints" }}
      />
      <Goal
        is_met={@score.meets_target()}
        title="Land as fresh as the old gander"
        detail="Your flock has {@score.energy} energy, and his had {@score.target}"
      />
    </ul>

    // These wait for the landing, so that a second click on Fly can't sweep the result away.
    <div class="actions">
      <button
        disabled={game.scene.is_flying}
        on.click={game.set_out_again(:new_weather, game.logbook.value)}
      >
        "New weather"
      </button>
      if Course.all.get(Int(game.course) + 1) is some(next) {
        <button class="primary" disabled={game.scene.is_flying} on.click={game.choose_course(next)}>
          "On to {next.letters}"
        </button>
      }
    </div>
  </section>
}

view Goal(is_met: Bool, title: Str, detail: Str) {
  <li class.met={is_met}>
    <Feather is_earned={is_met}/>
    <div>
      <strong>{title}</strong>
      <small>{detail}</small>
      <span class="sr-only">
        if is_met { "Feather earned" } else { "Feather missed" }
      </span>
    </div>
  </li>
}
