import icons { Icon }
import ../rules/score { most_feathers }

pub view Feathers(count: Int) {
  <span class="feathers" role="img" aria-label="{count} of {most_feathers} feathers">
    for index in 0..most_feathers { <Feather is_earned={index < count}/> }
  </span>
}

pub view Feather(is_earned: Bool) {
  <span class="feather" class.earned={is_earned}><Icon name={icons.feather}/></span>
}
