// Why a tank's water is suspect, or wasn't made clean, for the page to put into words.
import ./logbook { Line, TankId }
import ./record { Record }
import ./tracing { Exposure }

// The exposure that a suspect tank's count runs from. Of several on that day, it's the first found.
pub fn latest_cause(record: Record, tank: TankId) -> Exposure? {
  start = (try record.clean_day(tank, record.today)) - record.context.suspect_days
  record.exposures.first_where(
    it => it.time.day == start and record.is_kept_suspect(tank, record.today, it)
  )
}

// Whether this line is a disinfection that isn't struck out but cleans nothing, because the logbook
// now shows animals on that water, or that tank on a loop.
pub fn is_void_disinfection(record: Record, lines: [Line], position: Size) -> Bool {
  Line { entry, is_struck } = lines[position]
  :disinfected(water) = entry.event else return false
  if is_struck { return false }

  // The same water may be disinfected more than once in a day.
  earlier = lines[..position].count(
    it => not it.is_struck and it.entry.day == entry.day and it.entry.event == entry.event
  )
  own = record.scenes.filter(it => it.time.day == entry.day and it.disinfected == water)
  scene = own.get(earlier) else return false
  scene.layout.has_animals(water) or (water is :in_tank(tank) and scene.layout.loops.has(tank))
}
