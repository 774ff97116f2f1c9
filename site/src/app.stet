import ./panel { Actions, Clues, Standing }
import ./pond_view { PondView }

view Page() {
  <main class="game dark">
    <header class="masthead">
      <h1><span class="hot">"Hot"</span> " and " <span class="cold">"Cold"</span> " Forever"</h1>
    </header>
    <PondView/>
    <div class="panel">
      <Standing/>
      <Actions/>
      <Clues/>
    </div>
  </main>
}
