// How to play.
import widgets/shortcuts
import ../keys
import ../panel/awkward { AwkwardMark }
import ../panel/forecast { WeatherIcon }
import ../rules/formation { arm_length }
import ../rules/route { starting_energy }
import ../rules/weather { Weather }
import ../wording { arms_effect, lead_effect, signed, straggling_effect }
import ./frame { Frame }

pub view Help(on.close) {
  <Frame title="How to play" on.close={on.close()}>
    <p>
      "Each day, make a V from " <strong>"two words that begin with the same goose"</strong>
      ", such as WASP and WIN. Only the leader is in both. The geese that are left over straggle."
    </p>
    <p>
      "Every goose sets out with {starting_energy} energy, and " <strong>"none may reach 0"</strong>
      ". Each place shows what it will add or take today. In calm air the leader gets "
      "{signed(Weather.calm.lead)}, a straggler {signed(Weather.calm.straggling)}, and the places down an arm "
      "{calm_arm()}, so long words are restful."
    </p>
    <p>
      <strong>"Every goose must lead at least once"</strong>
      " before the flock is home, and turns gold when it has. Save the kind weather for the awkward letters. "
      "New weather always has a headwind somewhere."
    </p>
    <ul>
      for weather in Weather.all {
        <li>
          <WeatherIcon weather={weather}/>
          <span><strong>{weather.title}</strong>" {describe(weather)}"</span>
        </li>
      }
    </ul>
    <p>
      <strong>"Plan ahead"</strong>
      " by choosing a day in the forecast, or with Left and Right. Leave a day with two words in its V, and they're "
      "penciled in. Its card says whether that plan is good or refused, as if the earlier plans had been flown, or "
      "unchecked if one of those is missing or refused. A plan never flies itself: when its day comes, it's waiting "
      "in the V. Going back turns the days undone into plans. Two words in the V are kept if you close the page, too."
    </p>
    <p>
      <strong>"The notebook"</strong>
      " keeps every V that you've flown or planned with this flock, even if you start over. Choose one to put it on "
      "the day that you're working on. The three geese that can lead the fewest Vs are awkward, and have a "
      <AwkwardMark/>
      "star until they've led. Plans and the notebook never count as help."
    </p>
    <p>
      "An old gander has flown every route, in this very weather, so there's always a way home from the first day. "
      "Going back a day is free. You earn a feather for getting home, one for needing no hints, and one for landing "
      "with as much energy as he did. Help counts until you choose new weather, even if you start over."
    </p>
    <details class="wide-only">
      <summary>"Keys"</summary>
      <p>"Type a goose's letter to put it in the next place."</p>
      <shortcuts.Sheet commands={keys.commands}/>
    </details>
  </Frame>
}

fn calm_arm() -> Text {
  List.filled_by(arm_length, rank => signed(Weather.calm.change(:arm(:west, rank)))).join(", ")
}

fn describe(weather: Weather) -> Text {
  effects = "{lead_effect(weather)}, {straggling_effect(weather)}"
  if arms_effect(weather) is some(arms) { "{effects}, {arms}" } else { effects }
}
