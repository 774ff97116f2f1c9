import site
import widgets/dialog
import widgets/toasts
import widgets/tooltips
import ./catch_view { CatchView }
import ./forecast_view { Forecast }
import ./game
import ./keys
import ./masthead { Masthead }
import ./panel { Actions, Clues, Standing, Tips }
import ./pond_picker { PondPicker }
import ./pond_view { PondView }
import ./rivalry
import ./wording { score_words }

const config = site.Config { base: "./" }

view Page() {
  <main class="game dark" on.keydown={keys.press(event)}>
    <Masthead/>
    <PondView/>
    <div class="panel">
      <Standing/>
      if game.hunt.is_won() {
        <CatchView/>
      } else {
        <Actions/>
        <Forecast/>
      }
      if game.hunt.clues.is_empty() { <Tips/> } else { <Clues/> }
      <p class="score">{score_words(rivalry.book, game.water)}</p>
      <PondPicker/>
    </div>
    <dialog.ConfirmDialog/>
    <toasts.ToastList/>
    <tooltips.Tooltips/>
  </main>
}
