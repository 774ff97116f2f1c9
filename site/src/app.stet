import ./forecast_view { Forecast }
import ./game
import ./panel { Actions, Clues, Standing }
import ./pond_view { PondView }

view Page() {
  <main class="game dark">
    <header class="masthead">
      <h1><span class="hot">"Hot"</span> " and " <span class="cold">"Cold"</span> " Forever"</h1>
    </header>
    <PondView/>
    <div class="panel">
      <Standing/>
      if not game.hunt.is_won() { <Forecast/> }
      <Actions/>
      <Clues/>
    </div>
  </main>
}
