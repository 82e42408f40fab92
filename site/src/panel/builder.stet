// The controls for putting a V together and flying it. They do all that the canvas does.
import icons { Icon }
import widgets/dialog
import ../game
import ../rules/formation { Side, letter }
import ../sky/scene { Member }
import ../wording { signed }
import ./awkward { AwkwardMark }

pub view Builder() {
  <div class="builder" class.in-pencil={not game.outlook.is_today()}>
    <div class="words">
      for side in Side.all { <Word side={side}/> }
      <button
        class="swap icon"
        aria-label="Swap the two words"
        data-tip="Swap the two words"
        on.click={game.mirror()}
      >
        <Icon name={icons.arrow_up_down}/>
      </button>
    </div>
    <div class="roster" role="group" aria-label="Geese">
      for member in game.scene_now.members key member.goose {
        <GooseKey member={member}/>
      }
    </div>
    <p role="status" class="remark tone-{game.remark.tone.name}">{game.remark.text}</p>
    <div class="actions">
      <button
        class="icon"
        aria-label="Take out the last goose"
        data-tip="Take out the last goose"
        on.click={game.erase()}
      >
        <Icon name={icons.delete}/>
      </button>
      <button on.click={game.clear()}>"Clear"</button>
      if game.is_stuck {
        <HelpButton label="Find the wrong turn" on.click={offer_the_wrong_turn()}/>
      } else {
        <HelpButton label="Hint" icon={icons.lightbulb} on.click={game.give_hint()}/>
      }
      <button
        class="primary"
        disabled={game.outlook.is_today() and not game.can_fly and not game.is_ready_for_next_word}
        on.click={game.proceed()}
      >
        if game.is_ready_for_next_word {
          "Next word"
        } else if game.outlook.is_today() {
          "Fly"
        } else {
          "Pencil in"
        }
      </button>
    </div>
  </div>
}

// It shows its cost until that feather has been spent.
view HelpButton(label: Str, icon: icons.Drawing? = none, ...button) {
  <button class="help" aria-label={label} aria-describedby="help-cost" ...>
    <span>
      if icon is some(drawing) { <Icon name={drawing}/> }
      {label}
    </span>
    <small id="help-cost">
      if not game.trip.was_helped { "Costs a feather" }
    </small>
  </button>
}

// Naming the day would give the help away for nothing.
action offer_the_wrong_turn() {
  skip if running

  seen = copy game.logbook.value
  is_agreed = await dialog.confirm(
    "Go back to the wrong turn?",
    detail: "This counts as help. The days from the wrong turn on will be undone, and kept as plans.",
    accept: "Go back",
  )

  if is_agreed { game.find_the_wrong_turn(seen) }
}

view Word(side: Side) {
  live spelling = game.spelling_of(side)
  live weather = game.outlook.weather()

  <button
    class="word plain spelling-{@spelling.name}"
    id="word-{side.name}"
    aria-pressed={game.draft.side == side}
    on.click={game.choose_side(side)}
  >
    <span class="side">
      "{side.name} arm"
      if @weather is some(weather) and weather.windward() == side {
        <em>"wind {signed(weather.shift(side))}"</em>
      }
    </span>
    <span class="letters">{game.draft.formation.word(side)}</span>
    if @spelling == :word { <Icon name={icons.check}/> }
    if @spelling == :dead_end { <Icon name={icons.x}/> }
  </button>
}

view GooseKey(member: Member) {
  live is_awkward = not member.has_led
    and game.tallies.any(tally => tally.goose == member.goose and tally.is_awkward)

  <button
    class="goose plain"
    id="goose-{member.goose}"
    class.has-led={member.has_led}
    class.worn-out={member.would_wear_out()}
    aria-pressed={member.place != :straggling}
    aria-label={describe(member, @is_awkward)}
    on.click={game.pick(member.goose)}
  >
    <span class="letter">{letter(member.goose)}</span>
    if @is_awkward { <span class="mark"><AwkwardMark/></span> }
    if member.energy is some(energy) {
      <span class="now">"{energy}"</span>
      <span class="after" class.gain={member.change > 0} class.loss={member.change < 0}>
        "→{energy + member.change}"
      </span>
    } else {
      <span class="change" class.gain={member.change > 0} class.loss={member.change < 0}>
        {signed(member.change)}
      </span>
    }
  </button>
}

fn describe(member: Member, is_awkward: Bool) -> Text {
  turn = if member.has_led {
    "has led"
  } else if is_awkward {
    "awkward, yet to lead"
  } else {
    "yet to lead"
  }

  numbers = match member.energy {
    some(energy) => "energy {energy}, then {energy + member.change}"
    none => "change {signed(member.change)}"
  }

  "{letter(member.goose)}, {turn}, {numbers}"
}
