// The two things that the player is trying to do, kept in a corner of the sky.
import ../game
import ../rules/formation { letter }

pub view Reminder() {
  live waiting = game.outlook.settled.yet_to_lead()

  <aside class="reminder" aria-label="Your aim">
    <p>"Keep everyone's energy above 0."</p>
    if @waiting.is_empty() {
      <p>"Every goose has had its turn."</p>
    } else {
      <p>"Give each a turn in front:"</p>
      <strong>{@waiting.map(goose => letter(goose)).join(" ")}</strong>
    }
  </aside>
}
