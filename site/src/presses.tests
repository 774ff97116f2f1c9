// Presses that ask nothing, in the order that presses.stet gives the reasons.
import random
import test_tabs { css, wait }
import ./geometry/dial { Tool }
import ./geometry/plane { Point }
import ./helpers/playing { Player, pond, tab_for }
import ./helpers/scan { Scan }

with test_tabs

// ---- The rest of a double press on a dialog

fn Player.press_twice(self, tool: Tool, spot: Point) {
  @press_spot(tool, spot)
  wait(200ms)
  @press_spot(tool, spot)
  wait(50ms)
}

test "a double click on Keep my run doesn't spend the last question, and a later click does" {
  set_time_limit(120s)
  player = Player.at(:pool, "/?run=7")
  for tile in 0..12 {
    if tile != 1 { player.ask(tile) }
  }

  expect player.figures() == "1 0 0" and player.headline() == "5 tiles could hide it"
  player.tab.click("New run")
  spot = player.middle_of("Keep my run")
  player.press_twice(:mouse, spot)
  expect player.dialog() is none and player.figures() == "1 0 0" and player.clues().size == 11
  expect player.headline() == "5 tiles could hide it"

  wait(1s)
  player.press_spot(:mouse, spot)
  expect player.clues()[11].contains(" at tile 2 ") and player.headline() == "The fish got away"
}

test "a double tap on Keep my run asks nothing" {
  player = Player.at(:pool, "/?run=7", tab: tab_for(:finger))
  player.tab.tap(pond())
  player.tab.visit("/?run=8")
  player.press_twice(:finger, player.middle_of("Keep my run"))
  expect player.run_name().starts_with("Run 7 ") and player.figures() == "11 0 0"
  expect player.clues() == ["3 Warm at tile 1 paid 56 left"] and player.dialog() is none
}

test "a double click on a yes asks nothing in the run that it starts" {
  player = Player.at(:pool, "/?run=7")
  player.tab.resize(1920, 1080)
  player.tab.click(pond())
  player.tab.visit("/?run=8")
  player.press_twice(:mouse, player.middle_of("Start run 8"))
  expect player.run_name().starts_with("Run 8 ") and player.figures() == "12 0 0"
  expect player.clues().is_empty()
}

test "a double click beside the help only closes it" {
  player = Player.at(:pool, "/?run=7")
  player.tab.click("How to play")
  expect player.dialog() == "How to play"
  player.press_twice(:mouse, player.middle_of(pond()) - Point { x: 200.0 })
  expect player.dialog() is none and player.clues().is_empty() and player.figures() == "12 0 0"
}

test "a double click on Back to the pond only closes the help" {
  player = Player.at(:pool, "/?run=7")
  player.tab.resize(1920, 1080)
  player.tab.click("How to play")
  player.tab.hover("Back to the pond")
  player.press_twice(:mouse, player.middle_of("Back to the pond"))
  expect player.dialog() is none and player.clues().is_empty() and player.figures() == "12 0 0"
}

test "a double click on Keep looking asks nothing in a single hunt" {
  player = Player.at(:pool, "/?pond=pool&fish=7")
  player.click(0)
  player.tab.visit("/?pond=pond&fish=7")
  player.press_twice(:mouse, player.middle_of("Keep looking"))
  expect player.clues() == ["3 Warm at tile 1 56 left"] and player.dialog() is none
}

test "a triple tap on a yes doesn't answer the question that follows it" {
  set_time_limit(120s)
  player = Player.at(:pool, "/?run=7", tab: tab_for(:finger))
  player.tab.tap(pond())
  player.tab.visit("/?run=8")
  other = Player.at(:pool, "/?run=9")
  other.tab.click("Start run 9")
  other.click(0)
  spot = player.middle_of("Start run 8")
  for _ in 0..3 {
    player.press_spot(:finger, spot)
    wait(400ms)
  }

  expect player.dialog() == "Give up run 9?"
  expect other.run_name().starts_with("Run 9 ") and other.clues().size == 1
}

// What a stray press could change, including the focus and the view.
fn Player.state(self) -> List<Text?> {
  [
    @dialog(),
    @tab.stored(:local, "runs"),
    @tab.stored(:local, "muted"),
    @tab.stored(:tab, "hunt"),
    @tab.stored(:tab, "shows_run"),
    @tab.name_of(pond()),
    @tab.texts(css("button:focus")).join(""),
  ]
}

// The first press opens or closes a dialog. A hand drifts a little between presses.
fn Player.expect_one_press_to_count(self, tool: Tool, spot: Point, gaps: [Duration]) {
  before = @dialog()
  @press_spot(tool, spot)
  expect @dialog() != before
  after_one = @state()
  for at, gap in gaps {
    wait(gap)
    @press_spot(tool, spot + plane.polar(4.0, F64(at)))
    expect (spot, @state()) == (spot, after_one)
  }

  wait(1s)
  expect (spot, @state()) == (spot, after_one)
}

// The run and the tab's own hunt both have a clue to lose, and the run is shown.
fn with_much_at_stake(tool: Tool) -> Player {
  player = Player.at(:pool, "/?pond=pool&fish=7", tab: tab_for(tool))
  player.tab.set_reduced_motion(true)
  player.tab.press("a")
  player.tab.visit("/?run=7")
  player.tab.press("a")
  wait(100ms)
  player
}

test "each dialog opens and closes by three slow presses just as it does by one" {
  set_time_limit(240s)
  tool = each(Tool.all)
  (opener, closer) = each(
    ("How to play", "Back to the pond"),
    ("New run", "Keep my run"),
    ("New run", "Start a new run"),
    ("Marsh", "Keep looking"),
    ("Marsh", "Hide a new fish"),
  )
  player = with_much_at_stake(tool)
  for button in [opener, closer] {
    player.tab.hover(button)
    player.expect_one_press_to_count(tool, player.middle_of(button), [400ms, 400ms])
  }
}

test "presses beside the help only close it, whichever button or tile is behind them" {
  set_time_limit(240s)
  tool = each(Tool.all)
  player = with_much_at_stake(tool)
  player.tab.resize(1920, 1080)
  wait(100ms)
  buttons = player.tab.bounding_boxes(css("button"))
  var spots = buttons.map(box => Point { x: box.x + box.width - 10.0, y: box.y + box.height / 2.0 })
  spots.extend([250.0, 350.0, 450.0, 600.0].map(x => Point { x, y: 500.0 }))
  var generator = random.new(1)
  for spot in spots {
    player.tab.press_in("How to play", "enter")
    gaps = List.filled_by(2, _ => Duration.from_ms(generator.between(0, 400)))
    player.expect_one_press_to_count(tool, spot, gaps)
  }
}

test "straight after a double click on a dialog, the keys work, and so does a click elsewhere" {
  player = with_much_at_stake(:mouse)
  player.tab.click("New run")
  player.press_twice(:mouse, player.middle_of("Keep my run"))
  player.tab.press_in("Sound", "enter")
  expect player.tab.attribute("Sound", "aria-pressed") == "false"
  player.click(4)
  expect player.clues().size == 2 and player.clues()[1].contains(" at tile 5 ")
}

// ---- Presses that aren't taps

test "neither a drag, a right click nor an interrupted touch asks anything" {
  var player = Player(:pool, 9)
  player.drag(Point { x: 0.1 }, Point { x: 0.2 })
  player.tab.right_click(pond())
  player.put_down(:finger, Point { x: -0.22, y: -0.22 })
  player.tab.cancel_touch()
  expect player.clues().is_empty()
  player.tab.tap(pond())
  expect player.clues().size == 1
}

// ---- Taps on a blank pond

// This leaves the canvases' pixels alone, so test/graphics_reset.mjs sees to the picture.
fn tell_canvases(player: Player, event: Str) {
  for canvas in [pond(), css("#surface")] { player.tab.fire_event(canvas, event) }
}

test "a tap asks nothing while the browser has taken the canvases away" {
  player = Player.at(:pool, "/?run=7", tab: tab_for(:finger))
  player.tab.tap(pond())
  wait(3s)
  spot = player.middle_of(pond()) + Point { x: 83.0 }
  tell_canvases(player, "contextlost")
  player.press_spot(:finger, spot)
  expect player.clues() == ["3 Warm at tile 1 paid 56 left"] and player.figures() == "11 0 0"

  tell_canvases(player, "contextrestored")
  wait(1s)
  player.press_spot(:finger, spot)
  expect player.clues()[1] == "4 Mild at tile 2 paid 29 left" and player.figures() == "10 0 0"
}

// Moment 0 is before the press lands, 1 is while it's down, and 2 is after it has lifted.
test "a press asks just when both canvases are there as it lands and as it lifts" {
  set_time_limit(120s)
  tool = each(Tool.all)
  player = Player.at(:lake, "/?pond=lake&fish=7", tab: tab_for(tool))
  player.tab.set_reduced_motion(true)
  var asked = 0
  for canvas in [pond(), css("#surface")] {
    for lost_at in 0..3 {
      for back_at in lost_at..3 {
        for moment in 0..3 {
          if moment == lost_at { player.tab.fire_event(canvas, "contextlost") }
          if moment == back_at { player.tab.fire_event(canvas, "contextrestored") }
          match moment {
            0 => player.put_down(tool, player.sees(asked))
            1 => player.lift(tool)
            else => wait(1s)
          }
        }

        if lost_at == back_at { asked += 1 }
        expect (lost_at, back_at, player.clues().size) == (lost_at, back_at, asked)
      }
    }
  }
}

test "the pond isn't asked until the last canvas is back" {
  (first, last) = each((pond(), css("#surface")), (css("#surface"), pond()))
  player = Player.at(:pool, "/?run=7")
  tell_canvases(player, "contextlost")
  player.tab.fire_event(first, "contextrestored")
  player.click(0)
  expect player.clues().is_empty()
  player.tab.fire_event(last, "contextrestored")
  player.click(0)
  expect player.clues().size == 1
}

// ---- Pinches

test "two fingers ask nothing, and one that's on a small tile only brings it closer" {
  player = Player(:pond, 9)
  player.put_down(:finger, Point { x: -0.22, y: -0.22 })
  player.put_down(:finger, Point { x: 0.21, y: 0.07 }, finger: 2)
  player.lift(:finger)
  player.lift(:finger, finger: 2)

  player.press(:finger, player.sees(100))
  wait(2s)
  expect player.clues().is_empty() and player.middle() == 100
}

// `across` is the share of the target's width that's to the left of the finger.
fn Player.rest_finger_on(self, target: Str, finger: Int, across: F64 = 0.5) {
  box = @tab.bounding_box(target)
  @tab.finger_down(target, box.width * across, box.height / 2.0, finger: finger)
}

fn Player.slide_finger_down(self, target: Str, finger: Int, across: F64 = 0.5) {
  box = @tab.bounding_box(target)
  @tab.finger_move(target, box.width * across, box.height / 2.0 + 70.0, finger: finger)
}

test "a pinch with a finger on the panel asks nothing, and a slow press by itself still asks" {
  set_time_limit(120s)
  player = Player.at(:pool, "/?run=7", tab: tab_for(:finger))
  targets = [pond(), css(".standing")]
  for (first_down, first_up) in [(0, 0), (1, 0), (0, 1), (1, 1)] {
    for at in [first_down, 1 - first_down] { player.rest_finger_on(targets[at], at + 1) }
    player.slide_finger_down(targets[1], 2)
    for at in [first_up, 1 - first_up] { player.lift(:finger, finger: at + 1) }
    wait(1s)
    expect player.clues().is_empty() and player.figures() == "12 0 0"
  }

  player.rest_finger_on(pond(), 1)
  wait(2500ms)
  player.lift(:finger)
  expect player.clues() == ["3 Warm at tile 1 paid 56 left"] and player.figures() == "11 0 0"
}

// Finger 1 touches one tile after another. Fingers 2 and 3 come and go elsewhere, and some of them
// slide, after which the browser sends no more of their pointer events.
test "a touch on the pond asks just when no other finger was on the page during it" {
  set_time_limit(6m)
  (seed, address) = each((1, "/?run=7"), (2, "/?pond=pool&fish=7"))
  player = Player.at(:pool, address, tab: tab_for(:finger))
  player.tab.resize(390, 1000)
  player.tab.set_reduced_motion(true)
  player.tab.press("a")

  // The right of the last is the Ask button, which is disabled now that tile 1 has been asked.
  places = [css("h1"), css(".standing"), css(".bars"), css(".forecast header")]
  var generator = random.new(seed)
  var down = Set<Int>(), is_alone = false, asked = 1, spared = 0
  while asked < 4 or spared < 12 {
    finger = generator.between(1, 3)
    if down.has(finger) {
      player.lift(:finger, finger: finger)
      down.swap_remove(finger)
      if finger == 1 and is_alone { asked += 1 } else if finger == 1 { spared += 1 }
    } else {
      is_alone = down.is_empty()
      down.add(finger)
      if finger == 1 {
        player.put_down(:finger, player.sees(asked))
      } else {
        place = places[generator.below(places.size)]
        player.rest_finger_on(place, finger, across: 0.9)
        if is_alone and generator.below(2) == 0 {
          player.slide_finger_down(place, finger, across: 0.9)
        }
      }
    }

    wait(Duration.from_ms(generator.below(500)))
    expect player.clues().size == asked
  }
}

// ---- Double taps, and taps on moving water

// With no glide to wait for, the second tap lands on a view that the first has already moved. At
// this spot it finds another tile, which is just large enough to ask.
test "a double tap on a small tile asks nothing, even for someone who prefers stillness" {
  player = Player(:marsh, 9)
  player.tab.resize(390, 800)
  player.tab.set_reduced_motion(true)
  wait(100ms)
  small = Point { x: 0.417, y: -0.7 }
  for _ in 0..2 {
    player.press(:finger, small)
    wait(150ms)
  }

  expect player.clues().is_empty() and player.middle() != 0

  // A tap in the same place a little later is meant.
  wait(1s)
  player.press(:finger, small)
  expect player.clues().size == 1
}

test "a flick coasts, and the press that stops it asks nothing" {
  player = Player(:lake, 9)
  player.flick(Point { x: 0.2 })
  expect player.middle() == 0
  wait(300ms)
  player.tab.click(pond())
  stopped_at = player.middle()
  expect stopped_at != 0 and player.passes_through(1s) == [stopped_at]
  expect player.clues().is_empty()
}

test "a click on the way to a clue's tile asks nothing, and the glide goes on" {
  var player = Player(:pool, 9)
  player.click(20)
  player.tab.click("Go to tile 21, which said 4 steps")
  wait(200ms)
  player.click(0)
  player.arrive_at(20)
  expect player.clues().size == 1
  expect Scan(player.tab).look_at(Point { x: 0.2 }) == :other
}

// ---- Taps that mean something else

test "a click on the bank says so, and costs nothing" {
  var player = Player(:pool, 9)
  player.drag(Point { x: 0.8 }, Point { x: -0.5 })
  player.press(:mouse, Point { x: 0.7 })
  expect player.tab.is_visible("That's the bank. The fish stays in the water.")
  expect player.clues().is_empty()
}

test "a tile that's too small to hit is brought closer, and can then be asked" {
  var player = Player(:lake, 700)
  player.click(700)
  expect player.clues().is_empty()
  player.arrive_at(700)
  player.click(700)
  expect player.headline() == "Caught in 1 question"
}
