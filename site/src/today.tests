// Today's run. Unless a test has a clock of its own, it starts at 09:00 UTC on 1 March 2027.
import clock { FakeClock }
import test_tabs { css, open_blank_tab, wait }
import time
import ./helpers/playing { Player, pond }
import ./helpers/stand_ins { save_unheard }
import ./runbook { Runbook }

with test_tabs

const button = "Today's run"

// A clock that starts this long after 1 March begins in UTC.
fn clock_at(time_of_day: Duration) -> FakeClock {
  FakeClock { ms: (time.Date { year: 2027, month: 3, day: 1 }.start_of_day() + time_of_day).ms() }
}

fn two_minutes_to_midnight() -> FakeClock { clock_at(24h - 2m) }

fn Player.title(self) -> Text { @tab.texts(css(".purse b")).join("") }

// A run's first fish is in the pool.
fn Player.press_today(edit self) { @go_to_pond(:pool, button) }

// A hidden tab draws no frames, which would make a long wait slow.
fn Player.wait_hidden(self, time: Duration) {
  @tab.hide()
  wait(time)
  @tab.show()
}

fn in_todays_run() -> Player {
  var player = Player.at(:pond, "/")
  player.press_today()
  player
}

fn Player.lose(self) {
  @tab.set_reduced_motion(true)
  @empty_purse()
  expect @has_lost()
}

fn Player.has_lost(self) -> Bool {
  @headline() == "The fish got away" and @clues().size == 12 and @figures() == "0 0 0"
}

fn Player.reload(self) {
  @tab.reload()
  wait(100ms)
}

fn Player.card_offers(self) -> List<Text> { @tab.texts(css(".catch button")) }

test "the button starts today's run, and later shows it as it stands" {
  tab = open_blank_tab()
  tab.resize(390, 750)
  var player = Player.at(:pond, "/", tab: tab)
  player.press_today()
  expect player.title() == "Today's run 270301" and player.figures() == "12 0 0"
  player.ask(0)
  expect player.clues() == ["3 Warm at tile 1 paid 56 left"]

  tab.click("Leave the run")
  player.press_today()
  expect player.clues() == ["3 Warm at tile 1 paid 56 left"] and player.figures() == "11 0 0"
  player.ask(59)
  expect player.headline() == "Caught in 2 questions" and player.figures() == "13 1 1"
}

fn expect_run_in(zone: Str, number: Int, fish: Int, language: Str = "en-US") {
  tab = open_blank_tab(browser: "{zone} {number}")
  tab.set_time_zone(zone)
  tab.set_language(language)
  var player = Player.at(:pond, "/", tab: tab)
  player.press_today()
  expect player.title() == "Today's run {number}"
  player.ask(fish)
  expect player.news() == "It was under tile {fish + 1}."
}

test "the run goes by the player's own calendar" {
  expect_run_in("Pacific/Honolulu", 270228, 30)
  expect_run_in("Pacific/Auckland", 270301, 59)
}

test "Auckland's next run comes at its own midnight" with Clock = clock_at(11h + 30m) {
  expect_run_in("Pacific/Auckland", 270302, 22)
}

test "a language with other years or digits gets the same run" {
  expect_run_in("Asia/Bangkok", 270301, 59, language: each("th-TH", "fa-IR", "ar-SA"))
}

test "the button reads the date as it's pressed" with Clock = two_minutes_to_midnight() {
  var player = Player.at(:pond, "/")
  wait(2m)
  player.press_today()
  expect player.title() == "Today's run 270302"
}

test "the button needs a yes to replace a run that's under way, and reads the date again after it"
    with Clock = two_minutes_to_midnight() {
  player = Player.at(:pool, "/?run=7")
  player.ask(0)
  before = player.tab.stored(:local, "runs")
  player.tab.click("Leave the run")
  player.tab.click(button)
  player.tab.click("Keep my run")
  expect player.title() == "" and player.tab.stored(:local, "runs") == before

  player.tab.click(button)
  expect player.dialog() == "Give up run 7?"
  wait(2m)
  player.tab.click("Start today's run")
  expect player.title() == "Today's run 270302" and player.figures() == "12 0 0"
}

test "today's run is practice once it has been tried" {
  var player = in_todays_run()
  player.ask(0)
  player.tab.click("New run")
  player.tab.click("Start a new run")
  player.tab.click("Leave the run")
  player.press_today()
  expect player.run_name() == "Today's run 270301 Practice: sets no best"
  player.ask(59)
  expect player.figures() == "14 1 0"
}

test "midnight changes a run's name within a minute, and nothing else"
    with Clock = two_minutes_to_midnight() {
  player = in_todays_run()
  if each(false, true) { player.ask(0) }
  player.tab.resize(320, 640)
  water = player.tab.bounding_box(pond())
  (saved, clues) = (player.tab.stored(:local, "runs"), player.clues())
  wait(110s)
  expect player.title() == "Today's run 270301"
  wait(65s)
  expect player.title() == "Run 270301" and player.dialog() is none
  expect player.tab.stored(:local, "runs") == saved and player.clues() == clues
  expect player.tab.bounding_box(pond()) == water
}

test "a reload stays in today's run, though the tab began with a fish's link" {
  var player = Player.at(:lake, "/?pond=lake&fish=7")
  player.press_today()
  player.tab.reload()
  expect player.title() == "Today's run 270301"
}

test "yesterday's link shows its ended run, whose card now offers today's"
    with Clock = two_minutes_to_midnight() {
  set_time_limit(120s)
  var player = in_todays_run()
  player.lose()
  expect player.card_offers() == ["New run"]
  player.wait_hidden(3m)
  expect player.card_offers() == ["New run", button]

  player.tab.visit("/?run=270301")
  expect player.has_lost() and player.title() == "Run 270301"
  player.press_today()
  expect player.title() == "Today's run 270302" and player.figures() == "12 0 0"
}

test "a reload keeps today's ended run, and starts the next day's in its place"
    with Clock = two_minutes_to_midnight() {
  set_time_limit(120s)
  player = in_todays_run()
  player.lose()
  player.reload()
  expect player.has_lost() and player.title() == "Today's run 270301"

  player.wait_hidden(3m)
  player.reload()
  expect player.run_name() == "Today's run 270302 Fish 1, in the pool"
  expect player.clues().is_empty() and player.figures() == "12 0 0"
  player.ask(22)
  expect player.figures() == "14 1 1"
}

test "a run that has no question gives way at a reload, but not at its own link or a broken one"
    with Clock = two_minutes_to_midnight() {
  player = in_todays_run()
  wait(3m)
  expect player.title() == "Run 270301"
  if each(false, true) {
    for link in ["/?run=270301.", "/?run=270301"] {
      player.tab.visit(link)
      wait(100ms)
      expect player.title() == "Run 270301"
    }
  }

  player.reload()
  expect player.title() == "Today's run 270302"

  // That's a day's run in its turn.
  expect player.tab.stored(:local, "runs")?.contains(`"day":"2027-03-02"`) == true
}

test "going back to the run a week later starts that day's, in every tab"
    with Clock = two_minutes_to_midnight() {
  set_time_limit(5m)
  (first, second) = (Player.at(:pool, "/?run=270301"), Player.at(:pool, "/?run=270301"))
  expect [first, second].all(player => player.title() == "Today's run 270301")
  first.tab.click("Leave the run")
  wait(6 * 24h + 3m)
  expect second.title() == "Run 270301"
  first.tab.click("Back to the run")
  expect [first, second].all(player => player.title() == "Today's run 270308")
  first.ask(14)
  expect second.news() == "It was under tile 15."
}

test "an earlier day's run that's under way only gives way after a yes"
    with Clock = two_minutes_to_midnight() {
  is_reload = each(true, false)
  player = in_todays_run()
  player.ask(0)
  wait(3m)
  for answer in ["Keep my run", "Start today's run"] {
    if is_reload {
      player.reload()
    } else {
      player.tab.click("Leave the run")
      player.tab.click("Back to the run")
    }

    expect player.dialog() == "Give up run 270301?"
    expect player.title() == "Run 270301" and player.figures() == "11 0 0"
    player.tab.click(answer)
  }

  expect player.title() == "Today's run 270302" and player.figures() == "12 0 0"
}

test "a run that's started after its day is ordinary" with Clock = clock_at(48h - 2m) {
  set_time_limit(120s)
  player = Player.at(:pool, "/?run=270301")
  expect player.title() == "Run 270301"
  player.reload()
  expect player.title() == "Run 270301"
  player.lose()
  player.wait_hidden(3m)
  player.reload()
  expect player.has_lost() and player.title() == "Run 270301"
}

test "a run that's started before its day is called today's on that day, and stays ordinary"
    with Clock = two_minutes_to_midnight() {
  set_time_limit(120s)
  var player = Player.at(:pool, "/?run=270302")
  expect player.title() == "Run 270302"
  wait(3m)
  expect player.title() == "Today's run 270302"
  player.tab.click("Leave the run")
  player.press_today()
  wait(24h)
  player.reload()
  expect player.title() == "Run 270302" and player.dialog() is none
}

test "a tab that shows its own hunt keeps it overnight, and leaves the run alone"
    with Clock = two_minutes_to_midnight() {
  var player = Player.at(:lake, "/?pond=lake&fish=7")
  player.click(0)
  player.press_today()
  player.tab.click("Leave the run")
  before = player.tab.stored(:local, "runs")
  wait(3m)
  player.reload()
  expect player.clues() == ["6 Cool at tile 1 1,008 left"]
  expect player.headline() == "1,008 tiles could hide it"
  expect player.title() == "" and player.tab.stored(:local, "runs") == before
}

test "a tab that has fallen behind doesn't put today's run in place of an ordinary one"
    with Clock = two_minutes_to_midnight() {
  player = in_todays_run()
  player.tab.click("Leave the run")
  wait(3m)
  var book = Runbook()
  expect book.open(7, none)
  save_unheard(player, book)
  player.tab.click("Back to the run")
  expect player.title() == "Run 7"
}

test "a yes for yesterday's run doesn't replace one that another tab has started since"
    with Clock = two_minutes_to_midnight() {
  first = in_todays_run()
  first.ask(0)
  wait(3m)
  first.reload()
  Player.at(:pool, "/?run=7").tab.click("Start run 7")
  first.tab.click("Start today's run")
  expect first.title() == "Run 7"
}

test "yesterday's run stays if today's can't be saved" with Clock = two_minutes_to_midnight() {
  player = in_todays_run()
  wait(3m)
  player.tab.set_storage_full(true)
  player.reload()
  expect player.tab.is_visible("This browser wouldn't save the run, so nothing has changed.")
  expect player.title() == "Run 270301"
}
