// Stand-ins for what a test's browser can't do: bring a page out of its cache, or freeze a tab.
import json
import test_tabs { css }
import ./playing { Player }
import ../runbook { Runbook }

// Back may bring a page out of the browser's cache, with whatever it had in memory. It then hears
// of what later pages in its tab have saved, which here is `save` under `key`.
pub fn come_back(player: Player, key: Str, save: Str) {
  player.tab.store(:tab, key, save)
  player.tab.fire_event(css(if player.dialog() is none { "main" } else { "dialog" }), "storage")
}

// Another tab saves this, and the page doesn't hear of it, as it wouldn't if its tab were frozen.
pub fn save_unheard(player: Player, book: Runbook) {
  player.tab.store(:local, "runs", json.encode(book), is_heard: false)
}
