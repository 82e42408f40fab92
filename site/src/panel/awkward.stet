import icons { Icon }

// Marks one of the geese that can lead the fewest Vs.
pub view AwkwardMark() {
  <span class="awkward"><Icon name={icons.star}/></span>
}
