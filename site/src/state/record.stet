// The most stars that the player has earned in each habitat.
import json { Json }
import storage
import ../rules/dive { Stars }
import ../rules/seabed { Habitat }

data Record { best: Map<Habitat, Stars> = Map() }
Record is Json

live saved = storage.slot("record", Record {})

pub fn stars_in(habitat: Habitat) -> Stars { @saved.value.best.get(habitat) else 0 }

pub fn award(habitat: Habitat, stars: Stars) {
  @saved.change(it => it.best[habitat] = max(stars, it.best.get(habitat) else 0))
}
