// What the page does by itself as it opens, or as Back brings it out of the browser's cache. Either
// way it starts from what's saved, and then follows its link.
import ./address
import ./game
import ./new_fish
import ./run_moves
import ./showing

task open_page {
  if address.link() is :absent { run_moves.renew() } else { follow_link() }
}

// Back has restored this page, and a later one had played on in the tab's own hunt.
pub fn back_to_changed_hunt() {
  showing.leave_pond()
  game.reopen()
  follow_link()
}

// Back has restored this page, and a later one had left the run, or gone to it.
pub fn back_to_changed_choice() {
  showing.refresh()
  follow_link()
}

fn follow_link() {
  // A page that Back restores may still be asking about a hunt that it no longer shows.
  new_fish.drop_question()
  match address.link() {
    :good(linked) => new_fish.hide_linked(linked)
    :run(number) => run_moves.open_linked(number)
    :absent | :broken => return
  }
}
