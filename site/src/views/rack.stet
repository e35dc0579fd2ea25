// The room's tanks, with the animals in them and the pipes between them.
import icons { Icon }
import extra/sortable
import widgets/menus
import ../calendar
import ../dialogs/dialogs
import ../rules/board { Status }
import ../rules/logbook { TankId }
import ../rules/preview { Choice }
import ../rules/reasons { Condition }
import ../rules/room { Tank }
import ../rules/shelves
import ../store
import ../words
import ./card { Portrait }
import ./creature { Creature }
import ./drop_targets
import ./effects { ChoiceCost }

// While a card is lifted, `choices` has what each tank would cost.
pub view Rack(dragging: sortable.board<Status, Int>, choices: [Choice]) {
  <section class="rack dark" aria-label="Tanks">
    for shelf in shelves.arrange(store.room.tanks, store.board.layout) key shelf.supply {
      <div class="shelf" data-supply={shelf.supply?.name}>
        <div class="tanks">
          for tank in shelf.tanks {
            <TankView tank={tank}>
              if choices.first_where(choice => choice.tank.id == tank.id) is some(choice) {
                <Forecast choice={choice}/>
              }
              <DropZone tank={tank} dragging={dragging}/>
            </TankView>
          }
        </div>
        <h2>{shelf.supply?.label else "Each on its own water"}</h2>
      </div>
    }
    <button class="add ghost" on.click={dialogs.open(:tank(none))}>
      <Icon name={icons.plus}/>"Add tank"
    </button>
  </section>
}

view Forecast(choice: Choice) {
  <div class="forecast light">
    <Creature class="diver" kind={choice.own.after.group.details.kind}/>
    <ChoiceCost choice={choice}/>
  </div>
}

view DropZone(tank: Tank, dragging: sortable.board<Status, Int>) {
  index = drop_targets.number_of(:tank(tank.id)) else return

  <sortable.Column class="landing" board={dragging} index={index} label="Into {tank.name}">
    view row(status) { <Portrait kind={status.group.details.kind}/> }
  </sortable.Column>
}

view TankView(tank: Tank, children: view()) {
  live residents = store.board.in_tank(tank.id)
  live contents = words.contents(store.board.layout, tank.id)
  live warning = warning_for(tank.id)
  live clean_day = store.board.clean_day(tank.id)

  // A Sick or an Exposed flag says more, so it takes this one's place.
  live suspicion = if @warning is none { @clean_day.map(day => words.clean_on(day)) } else { none }

  <div
    class="tank"
    data-name={tank.name}
    data-condition={if @suspicion is none { @warning?.name } else { "suspect" }}
  >
    <div
      class="glass"
      role="img"
      aria-label="{tank.name}: {@contents}{@suspicion.map(it => " · Suspect · {it}") else ""}"
      data-tip={@contents}
    >
      for status in @residents key status.group.id {
        <School status={status} most={if @residents.size > 1 { 2 } else { 3 }}/>
      }
      if @warning is some(warning) { <span class="flag">{warning.label}</span> }
      if @suspicion is some(suspicion) {
        <span class="flag">"Suspect"</span>
        <span class="clean-day">{suspicion}</span>
      }
    </div>
    <TankMenu tank={tank} is_suspect={@clean_day is not none}/>
    children()
  </div>
}

// An empty tank has the same flag as the rest of its loop.
fn warning_for(tank: TankId) -> Condition? {
  layout = store.board.layout
  conditions = store.board.statuses
    .filter(status => layout.water_of(status.group.id) == layout.water_in(tank))
    .filter_map(status => reasons.condition(status, calendar.today))
  [Condition.sick, :exposed].first_where(it => conditions.has(it))
}

// A few animals stand for the group. Its id sets their places, so that no two tanks move in step.
view School(status: Status, most: Int) {
  details = status.group.details

  for number in 0..min(details.count, most) {
    shift = Int(status.group.id).floor_mod(7)
    <span
      class="animal"
      data-kind={details.kind.name}
      style.--across="{(number + shift) % 3}"
      style.--depth="{(number * 2 + shift / 2) % 3}"
      style.--phase="{number * 5 + shift}"
    >
      <Creature kind={details.kind}/>
    </span>
  }
}

view TankMenu(tank: Tank, is_suspect: Bool) {
  <menus.Menu class="tank-name small ghost" aria-label="Tank {tank.name}">
    view label() {
      <span>{tank.name}</span> <Icon name={icons.chevron_down}/>
    }
    if is_suspect {
      <menus.MenuItem on.click={dialogs.open(:suspicion(tank.id))}>
        "Why it's suspect"
      </menus.MenuItem>
    }
    <menus.MenuItem on.click={dialogs.open(:plumbing(tank.id))}>
      "Change its water loop"
    </menus.MenuItem>
    <menus.MenuItem on.click={dialogs.open(:net(tank.id))}>"Log a net that it lent"</menus.MenuItem>
    <menus.MenuItem on.click={dialogs.open(:disinfection(store.board.layout.water_in(tank.id)))}>
      "Disinfect its water"
    </menus.MenuItem>
    <menus.MenuItem on.click={dialogs.open(:tank(tank))}>"Rename"</menus.MenuItem>
    if not store.room.mentions_tank(tank.id) {
      <menus.MenuItem on.click={remove(tank.id)}>"Remove"</menus.MenuItem>
    }
  </menus.Menu>
}

fn remove(id: TankId) { store.change(room => room.remove_tank(id)) }
