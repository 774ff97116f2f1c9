import widgets/dialog
import widgets/toasts
import widgets/tooltips
import ./forecast_view { Forecast }
import ./game
import ./masthead { Masthead }
import ./panel { Actions, Catch, Clues, Standing }
import ./pond_picker { PondPicker }
import ./pond_view { PondView }

view Page() {
  <main class="game dark">
    <Masthead/>
    <PondView/>
    <div class="panel">
      <Standing/>
      if game.hunt.is_won() {
        <Catch/>
      } else {
        <Forecast/>
        <Actions/>
      }
      <Clues/>
      <PondPicker/>
    </div>
    <dialog.ConfirmDialog/>
    <toasts.ToastList/>
    <tooltips.Tooltips/>
  </main>
}
