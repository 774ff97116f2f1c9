import test_tabs { BoundingBox, css, open_blank_tab, wait }
import ./helpers/playing { Player, pond }

with test_tabs

test "the pond is round and whole, and nothing spills, in any window" {
  (width, height) = each((320, 640), (390, 750), (667, 375), (844, 390), (834, 1100), (1280, 600))
  player = Player(:lake, 9)
  player.tab.resize(width, height)
  wait(100ms)
  box = player.tab.bounding_box(pond())
  expect box.width.is_near(box.height, 1.0) and box.y + box.height <= F64(height)
  expect not player.tab.overflows_horizontally(css("html"))
  expect not player.tab.overflows_horizontally(css(".panel"))
  player.click(1)
  expect player.news() == "The fish is 1 step from tile 2."
}

test "a broken link's notice is in sight, and covers nothing, in any window" {
  (width, height) = each((320, 640), (667, 375), (844, 390), (834, 1100), (1280, 600))
  tab = open_blank_tab()
  tab.resize(width, height)
  tab.visit("/?fish=7")
  box = tab.bounding_box(css(".alert"))
  expect box.y >= 0.0 and box.y + box.height <= F64(height)
  expect [pond(), css(".masthead"), css(".panel")].all(
    part => not box.overlaps(tab.bounding_box(part))
  )
  expect not tab.overflows_horizontally(css("html"))
}

test "a run's purse stays in sight however far the page is scrolled, in any window" {
  (width, height) = each((320, 640), (390, 750), (667, 375), (844, 390), (834, 1100), (1280, 600))
  tab = open_blank_tab()
  tab.resize(width, height)
  _ = Player.at(:pool, "/?run=7", tab: tab)
  water = tab.bounding_box(pond())
  expect water.width.is_near(water.height, 1.0) and water.y + water.height <= F64(height)
  expect not water.overlaps(tab.bounding_box(css(".purse")))

  tab.focus("Lake")
  (last, purse) = (tab.bounding_box("Lake"), tab.bounding_box(css(".purse")))
  expect last.y < F64(height) and purse.y >= 0.0 and purse.y + purse.height <= last.y
  expect not tab.overflows_horizontally(css("html"))
  expect not tab.overflows_horizontally(css(".panel"))
}

fn is_in_window(box: BoundingBox, width: Int, height: Int) -> Bool {
  box.x >= 0.0
    and box.y >= 0.0
    and box.x + box.width <= F64(width)
    and box.y + box.height <= F64(height)
}

test "the button for today's run is in sight, even after leaving a run, in any window" {
  (width, height) =
    each((320, 640), (390, 750), (568, 320), (667, 375), (844, 390), (834, 1100), (1280, 600))
  tab = open_blank_tab()
  tab.resize(width, height)
  _ = Player.at(:pool, "/?pond=pool&fish=7", tab: tab)
  button = tab.bounding_box("Today's run")
  expect is_in_window(button, width, height)
  expect [pond(), css(".masthead"), css(".standing")].all(
    part => not button.overlaps(tab.bounding_box(part))
  )

  tab.click("Today's run")
  wait(100ms)
  expect is_in_window(tab.bounding_box(pond()), width, height)
  expect not tab.overflows_horizontally(css("html"))
  tab.click("Leave the run")
  expect is_in_window(tab.bounding_box("Today's run"), width, height)
}

// A new canvas is 300 by 150, so at this size it has the right width before it has been sized.
test "a pond that opens just 300 pixels wide is drawn where its tiles are" {
  tab = open_blank_tab()
  tab.resize(764, 700)
  player = Player(:pool, 9, tab: tab)
  expect player.tab.bounding_box(pond()).width == 300.0
  player.click(0)
  player.click(1)
  expect player.lit_tiles(29) == [8, 9, 10, 11]
}
