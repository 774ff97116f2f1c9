import site
import extra/gestures { Pointers }
import widgets/dialog
import widgets/shortcuts { Listener }
import widgets/toasts
import widgets/tooltips
import ./address
import ./aim
import ./arrival
import ./broken_link { BrokenLink }
import ./cards { Ending }
import ./double_press
import ./forecast_view { Forecast }
import ./game
import ./geometry/camera { Camera }
import ./geometry/dial { Dial }
import ./keys
import ./ledger { Ledger }
import ./mark_view { Mark }
import ./masthead { Masthead }
import ./panel { Actions, Clues, Score, Standing, Tips }
import ./pond_picker { PondPicker }
import ./pond_view { PondView }
import ./puzzle { fresh }
import ./round { Round }
import ./rules/hunt { Hunt }
import ./run { Run }
import ./run_view { RunActions, RunBanner, TodayButton }
import ./runbook { Runbook }
import ./runs
import ./today

const config = site.Config { base: "./" }

// However the view moves, the hunt stays as it was. A round is only made or changed by `new`,
// `begin` and `ask`, and these claims cover every handler, action and task, even one that's added
// later.
claim never uses Round.new except [game.opening, Run.resume]
claim never uses Round.begin except [PondPicker, cards.CatchView, arrival.follow_link]

// The page only starts from its save as it opens, or on hearing that the save has changed.
claim never uses game.opening except [game.round, game.saved]

// A broken link never replaces the hunt, whether by a guess or by a random fish.
claim before Round.begin(_, next) { address.link returned :good(next) or fresh returned next }
claim never uses fresh except [game.opening, PondPicker, cards.CatchView]

// A hunt that's half done is only given up once the player has said yes, whichever one is shown.
claim before Round.begin(round, _) {
  not round.hunt.is_half_done() or dialog.confirm returned true
}

// A run that's under way is only replaced if it's named as given up, and that takes a yes to a
// question that gave its number.
claim never uses Runbook.open except [runs.open]

claim before Runbook.open(_, _, given_up, _) {
  if given_up is some(number) {
    any dialog.confirm(title) returned true { title == "Give up run {number}?" }
  }
}

// Whether a run is a day's goes by the clock, and not by a date that the page has remembered.
claim before Runbook.open(_, _, _, day) { today.date returned day }

// Midnight starts no run. That takes the page's opening, a link or one of a run's buttons.
claim never uses runs.open except [
  arrival.open_page,
  arrival.follow_link,
  RunActions,
  cards.RunEnd,
  TodayButton,
]

// Nothing else changes the kept run but a move forward from how it stands.
claim never uses runs.save except [runs.open, runs.record]
claim never uses Ledger.enter except [Run.ask]

// A question takes a tap on that tile, the shortcut, a key on the pond or the forecast's button.
// A key has to be pressed afresh. Which keys those are is left to the tests.
claim before Round.ask(_, tile) {
  (Pointers.lift returned true and Dial.read_tap returned :ask(tile))
    or (any Listener.press<keys.Action>(_, key) returned some(:ask) { not key.repeat })
    or aim.confirm returned tile
}

claim never uses aim.confirm except [pond_view.ask_by_key, forecast_view.AskButton]
claim before pond_view.ask_by_key(key) { not key.repeat }

// Whatever sends the view to a tile aims at it too, wherever the mouse is resting.
claim before Camera.glide_to(_, _) { aim.point(:nothing) returned _ }

view Page() {
  <main class="game dark" on.mount={double_press.watch()} on.keydown={keys.press(event)}>
    <div class="top">
      <Masthead/>
      if address.link() is :broken { <BrokenLink/> }
    </div>
    <RunBanner/>
    <PondView/>
    <div class="panel">
      <Standing/>
      if game.is_over {
        <Ending/>
      } else {
        <Actions/>
        <Mark/>
        <Forecast/>
      }
      if game.hunt.clues.is_empty() { <Tips/> } else { <Clues/> }
      <Score/>
      <RunActions/>
      <PondPicker/>
    </div>
    <dialog.ConfirmDialog/>
    <toasts.ToastList/>
    <tooltips.Tooltips/>
  </main>
}
