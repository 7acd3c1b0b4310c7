// The class that gives each animal its color, in style.css.
import ../life/species { Species }

// Wherever the page lists animals, the one that has no species is the octopus.
pub table ink_of(species: Species?) -> Literal {
  none            => "ink-octopus"
  some(:goatfish) => "ink-goatfish"
  some(:wrasse)   => "ink-wrasse"
  some(:grouper)  => "ink-grouper"
  some(:sergeant) => "ink-sergeant"
}
