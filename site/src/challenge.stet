// Copies a link to the fish that was caught, or to the run that has ended, for a friend to try.
import browser
import widgets/toasts
import ./game
import ./runs

pub action copy_link() {
  skip if running

  (subject, feat, query) = if runs.shown?.ledger is some(ledger) {
    ("run", "{ledger.caught()} fish in this run", "?run={ledger.number}")
  } else {
    count = game.hunt.clues.size.with_noun("question", "questions")
    ("fish", "this fish in {count}", game.current.query())
  }

  link = "{window.location.origin}{window.location.pathname}{query}"
  if await Clipboard.write("I caught {feat}. Can you do better? {link}") {
    toasts.show("Copied a link to this same {subject}.", kind: :success)
  } else {
    toasts.show("This browser wouldn't copy the link, which is {link}", duration: 0s)
  }
}
