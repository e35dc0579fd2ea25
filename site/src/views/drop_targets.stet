// Where a card can be dropped. The sortable board has a list for each, and knows it by its number.
import ../rules/board { Stage }
import ../rules/logbook { TankId }
import ../store

pub type Target = stage(Stage) | tank(TankId)

// This is also the order in which the arrow keys carry a card.
pub live all: List<Target> =
  Stage.all.map(stage => Target.stage(stage)) + store.room.tanks.map(tank => Target.tank(tank.id))

// This is none for a tank that has just been removed.
pub fn number_of(target: Target) -> Size? { @all.find(target) }
