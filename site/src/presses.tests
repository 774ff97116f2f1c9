// Presses that aren't questions. The code counts tiles from 0, and the page from 1.
import random
import test_tabs { css, wait }
import ./geometry/dial { Tool }
import ./geometry/plane { Point }
import ./helpers/playing { Player, pond, tab_for }

with test_tabs

fn Player.press_twice(self, tool: Tool, spot: Point) {
  @press_spot(tool, spot)
  wait(200ms)
  @press_spot(tool, spot)
  wait(50ms)
}

test "a double click on Keep my run doesn't spend the last question, and a later click does" {
  set_time_limit(120s)
  player = Player.at(:pool, "/?run=7")
  for tile in 0..12 {
    if tile != 1 { player.ask(tile) }
  }

  expect player.figures() == "1 0 0" and player.headline() == "5 tiles could hide it"
  player.tab.click("New run")
  spot = player.middle_of("Keep my run")
  player.press_twice(:mouse, spot)
  expect player.dialog() is none and player.figures() == "1 0 0" and player.clues().size == 11
  expect player.headline() == "5 tiles could hide it"

  wait(1s)
  player.press_spot(:mouse, spot)
  expect player.clues()[11].contains(" at tile 2 ") and player.headline() == "The fish got away"
}

test "a double tap on Keep my run asks nothing" {
  player = Player.at(:pool, "/?run=7", tab: tab_for(:finger))
  player.tab.tap(pond())
  player.tab.visit("/?run=8")
  player.press_twice(:finger, player.middle_of("Keep my run"))
  expect player.run_name().starts_with("Run 7 ") and player.figures() == "11 0 0"
  expect player.clues() == ["3 Warm at tile 1 paid 56 left"] and player.dialog() is none
}

test "a double click on a yes asks nothing in the run that it starts" {
  player = Player.at(:pool, "/?run=7")
  player.tab.resize(1920, 1080)
  player.tab.click(pond())
  player.tab.visit("/?run=8")
  player.press_twice(:mouse, player.middle_of("Start run 8"))
  expect player.run_name().starts_with("Run 8 ") and player.figures() == "12 0 0"
  expect player.clues().is_empty()
}

test "a double click beside the help only closes it" {
  player = Player.at(:pool, "/?run=7")
  player.tab.click("How to play")
  expect player.dialog() == "How to play"
  player.press_twice(:mouse, player.middle_of(pond()) - Point { x: 200.0 })
  expect player.dialog() is none and player.clues().is_empty() and player.figures() == "12 0 0"
}

test "a double click on Back to the pond only closes the help" {
  player = Player.at(:pool, "/?run=7")
  player.tab.resize(1920, 1080)
  player.tab.click("How to play")
  player.tab.hover("Back to the pond")
  player.press_twice(:mouse, player.middle_of("Back to the pond"))
  expect player.dialog() is none and player.clues().is_empty() and player.figures() == "12 0 0"
}

test "a double click on Keep looking asks nothing in a single hunt" {
  player = Player.at(:pool, "/?pond=pool&fish=7")
  player.click(0)
  player.tab.visit("/?pond=pond&fish=7")
  player.press_twice(:mouse, player.middle_of("Keep looking"))
  expect player.clues() == ["3 Warm at tile 1 56 left"] and player.dialog() is none
}

test "a triple tap on a yes doesn't answer the question that follows it" {
  set_time_limit(120s)
  player = Player.at(:pool, "/?run=7", tab: tab_for(:finger))
  player.tab.tap(pond())
  player.tab.visit("/?run=8")
  other = Player.at(:pool, "/?run=9")
  other.tab.click("Start run 9")
  other.click(0)
  spot = player.middle_of("Start run 8")
  for _ in 0..3 {
    player.press_spot(:finger, spot)
    wait(400ms)
  }

  expect player.dialog() == "Give up run 9?"
  expect other.run_name().starts_with("Run 9 ") and other.clues().size == 1
}

// What a stray press could change, including the focus and the view.
fn Player.state(self) -> List<Text?> {
  [
    @dialog(),
    @tab.stored(:local, "runs"),
    @tab.stored(:local, "muted"),
    @tab.stored(:tab, "hunt"),
    @tab.stored(:tab, "shows_run"),
    @tab.name_of(pond()),
    @tab.texts(css("button:focus")).join(""),
  ]
}

// The first press opens or closes a dialog. A hand drifts a little between presses.
fn Player.expect_one_press_to_count(self, tool: Tool, spot: Point, gaps: [Duration]) {
  before = @dialog()
  @press_spot(tool, spot)
  expect @dialog() != before
  after_one = @state()
  for at, gap in gaps {
    wait(gap)
    @press_spot(tool, spot + plane.polar(4.0, F64(at)))
    expect (spot, @state()) == (spot, after_one)
  }

  wait(1s)
  expect (spot, @state()) == (spot, after_one)
}

// The run and the tab's own hunt both have a clue to lose, and the run is shown.
fn with_much_at_stake(tool: Tool) -> Player {
  player = Player.at(:pool, "/?pond=pool&fish=7", tab: tab_for(tool))
  player.tab.set_reduced_motion(true)
  player.tab.press("a")
  player.tab.visit("/?run=7")
  player.tab.press("a")
  wait(100ms)
  player
}

test "each dialog opens and closes by three slow presses just as it does by one" {
  set_time_limit(240s)
  tool = each(Tool.all)
  (opener, closer) = each(
    ("How to play", "Back to the pond"),
    ("New run", "Keep my run"),
    ("New run", "Start a new run"),
    ("Marsh", "Keep looking"),
    ("Marsh", "Hide a new fish"),
  )
  player = with_much_at_stake(tool)
  for button in [opener, closer] {
    player.tab.hover(button)
    player.expect_one_press_to_count(tool, player.middle_of(button), [400ms, 400ms])
  }
}

test "presses beside the help only close it, whichever button or tile is behind them" {
  set_time_limit(240s)
  tool = each(Tool.all)
  player = with_much_at_stake(tool)
  player.tab.resize(1920, 1080)
  wait(100ms)
  buttons = player.tab.bounding_boxes(css("button"))
  var spots = buttons.map(box => Point { x: box.x + box.width - 10.0, y: box.y + box.height / 2.0 })
  spots.extend([250.0, 350.0, 450.0, 600.0].map(x => Point { x, y: 500.0 }))
  var generator = random.new(1)
  for spot in spots {
    player.tab.press_in("How to play", "enter")
    gaps = List.filled_by(2, _ => Duration.from_ms(generator.between(0, 400)))
    player.expect_one_press_to_count(tool, spot, gaps)
  }
}

test "straight after a double click on a dialog, the keys work, and so does a click elsewhere" {
  player = with_much_at_stake(:mouse)
  player.tab.click("New run")
  player.press_twice(:mouse, player.middle_of("Keep my run"))
  player.tab.press_in("Sound", "enter")
  expect player.tab.attribute("Sound", "aria-pressed") == "false"
  player.click(4)
  expect player.clues().size == 2 and player.clues()[1].contains(" at tile 5 ")
}

// `across` is the share of the target's width that's to the left of the finger.
fn Player.rest_finger_on(self, target: Str, finger: Int, across: F64 = 0.5) {
  box = @tab.bounding_box(target)
  @tab.finger_down(target, box.width * across, box.height / 2.0, finger: finger)
}

fn Player.slide_finger_down(self, target: Str, finger: Int, across: F64 = 0.5) {
  box = @tab.bounding_box(target)
  @tab.finger_move(target, box.width * across, box.height / 2.0 + 70.0, finger: finger)
}

test "a pinch with a finger on the panel asks nothing, and a slow press by itself still asks" {
  set_time_limit(120s)
  player = Player.at(:pool, "/?run=7", tab: tab_for(:finger))
  targets = [pond(), css(".standing")]
  for (first_down, first_up) in [(0, 0), (1, 0), (0, 1), (1, 1)] {
    for at in [first_down, 1 - first_down] { player.rest_finger_on(targets[at], at + 1) }
    player.slide_finger_down(targets[1], 2)
    for at in [first_up, 1 - first_up] { player.lift(:finger, finger: at + 1) }
    wait(1s)
    expect player.clues().is_empty() and player.figures() == "12 0 0"
  }

  player.rest_finger_on(pond(), 1)
  wait(2500ms)
  player.lift(:finger)
  expect player.clues() == ["3 Warm at tile 1 paid 56 left"] and player.figures() == "11 0 0"
}

// Finger 1 touches one tile after another. Fingers 2 and 3 come and go elsewhere, and some of them
// slide, after which the browser sends no more of their pointer events.
test "a touch on the pond asks just when no other finger was on the page during it" {
  set_time_limit(6m)
  (seed, address) = each((1, "/?run=7"), (2, "/?pond=pool&fish=7"))
  player = Player.at(:pool, address, tab: tab_for(:finger))
  player.tab.resize(390, 1000)
  player.tab.set_reduced_motion(true)
  player.tab.press("a")

  // The right of the last is the Ask button, which is disabled now that tile 1 has been asked.
  places = [css("h1"), css(".standing"), css(".bars"), css(".forecast header")]
  var generator = random.new(seed)
  var down = Set<Int>(), is_alone = false, asked = 1, spared = 0
  while asked < 4 or spared < 12 {
    finger = generator.between(1, 3)
    if down.has(finger) {
      player.lift(:finger, finger: finger)
      down.swap_remove(finger)
      if finger == 1 and is_alone { asked += 1 } else if finger == 1 { spared += 1 }
    } else {
      is_alone = down.is_empty()
      down.add(finger)
      if finger == 1 {
        player.put_down(:finger, player.sees(asked))
      } else {
        place = places[generator.below(places.size)]
        player.rest_finger_on(place, finger, across: 0.9)
        if is_alone and generator.below(2) == 0 {
          player.slide_finger_down(place, finger, across: 0.9)
        }
      }
    }

    wait(Duration.from_ms(generator.below(500)))
    expect player.clues().size == asked
  }
}
