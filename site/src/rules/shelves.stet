// The tanks as the page lays them out, with those that share water side by side.
import ./logbook { Loop }
import ./room { Tank }
import ./scenes { Layout }

// The tanks on one loop, or else all those that have their own water.
pub data Shelf { supply: Loop?, tanks: List<Tank> }

pub fn arrange(tanks: [Tank], layout: Layout) -> List<Shelf> {
  supplies: List<Loop?> = Loop.all.map(it => some(it)) + [none]
  supplies
    .map(supply => Shelf {
      supply,
      tanks: tanks.filter(tank => layout.loops.get(tank.id) == supply),
    })
    .filter(shelf => not shelf.tanks.is_empty())
}
