// A board that moves sea creatures toward release from quarantine.
import locale
import ./calendar
import ./views/card { Portrait }
import ./views/columns { Columns }

view Page() {
  <div class="app">
    <header class="masthead">
      <Portrait kind={:fish}/>
      <hgroup>
        <h1>"Quarantine Board"</h1>
        <p>{locale.date(calendar.date_of(calendar.today), :full)}</p>
      </hgroup>
    </header>
    <main><Columns/></main>
  </div>
}
