// The link in the page's address, and the rule for when it leaves.
import router
import ./puzzle { Link, Puzzle, from_address }

pub fn link() -> Link {
  from_address(router.query("pond"), router.query("fish"), run: router.query("run"))
}

// A link only ever leaves the address after one of these.
pub type Occasion =
  | new_fish(Puzzle)
  | back_to_run
  | run_opened_by_button
  | next_fish_in_run
  | run_link_answered

// A reload follows the link again, so it has to leave once that would undo what the player chose.
fn outlasts(linked: Link, occasion: Occasion) -> Bool {
  match occasion {
    // Any other link would go back to its own fish, or to the notice that it's broken.
    :new_fish(hidden) => linked == :good(hidden)

    // A fish's link would leave the run again. A broken one stays, so that it can be corrected.
    :back_to_run => linked is not :good(_)

    // The player has gone on to a fish that no link gave.
    :run_opened_by_button | :next_fish_in_run => false

    // Whether it was followed or declined, it would put its run in the place of a later one.
    :run_link_answered => false
  }
}

pub fn tidy_after(occasion: Occasion) {
  if link() != :absent and not outlasts(link(), occasion) { router.replace("?") }
}
