// A row of the three medals, in which those that were earned are lit.
import icons { Icon }
import ./rules/medals { Medal }

pub view Stars(medals: List<Medal>) {
  <span class="stars" role="img" aria-label="{medals.size} of 3 medals">
    for medal in Medal.all {
      <span class.earned={medals.has(medal)}>
        <Icon name={icons.star}/>
        {medal.title}
      </span>
    }
  </span>
}
