import ./forecast_view { Forecast }
import ./game
import ./panel { Actions, Catch, Clues, Standing }
import ./pond_view { PondView }

view Page() {
  <main class="game dark">
    <header class="masthead">
      <h1><span class="hot">"Hot"</span> " and " <span class="cold">"Cold"</span> " Forever"</h1>
    </header>
    <PondView/>
    <div class="panel">
      <Standing/>
      if game.hunt.is_won() {
        <Catch/>
      } else {
        <Forecast/>
        <Actions/>
      }
      <Clues/>
    </div>
  </main>
}
