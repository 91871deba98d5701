// The row of crickets to choose from.
import icons { Icon }
import widgets/tabs
import ./cricket { Breed }
import ./game
import ./words

pub view Picker() {
  <nav aria-label="Crickets">
    <tabs.Tabs
      id="crickets"
      aria-label="Crickets"
      items={Breed.all}
      selected={game.current.cricket.breed}
      on.select={game.choose(value)}
    >
      view label(breed) {
        hunt = game.progress.hunt_for(breed)
        <span class="token metal-{breed.name}" class.hushed={hunt.is_won()}>
          <Icon name={if hunt.is_won() { icons.moon } else { icons.music }}/>
        </span>
        <span class="name">"{breed.title} " <small>{words.of_hunt(hunt)}</small></span>
      }
    </tabs.Tabs>
  </nav>
}
