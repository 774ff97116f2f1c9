// Links that give no fish or run: the notice, the address, and the hunt that they leave alone.
import test_tabs { css, open_tab, wait }
import ./helpers/playing { Player }

with test_tabs

const broken_notice = "This link is broken, so its fish wasn't opened."

test "a broken link says so, over a fresh hunt, and goes on saying it" {
  query =
    each("?pond=lake&fish=7.", "?pond=ocean&fish=7", "?pond=sea&fish=x", "?pond=lake", "?fish=7")
  tab = open_tab("/{query}")
  expect tab.is_visible(broken_notice)
  expect tab.texts(css(".standing h2")) == ["232 tiles could hide it"]
  wait(1m)
  expect tab.is_visible(broken_notice) and tab.address() == "/{query}"
}

test "the other parts of an address don't break a link" {
  expect not open_tab("/?from=mail").is_visible(broken_notice)

  tab = open_tab("/?pond=lake&fish=7&from=mail")
  tab.click("Ask tile 1")
  expect not tab.is_visible(broken_notice)
  expect tab.texts(css(".clue")) == ["6 Cool at tile 1 1,008 left"]
}

test "a broken link leaves the tab's hunt alone, and its notice goes with the next new fish" {
  player = Player.at(:pool, "/?pond=pool&fish=7")
  player.click(0)
  player.tab.visit("/?pond=lake&fish=7.")
  expect player.tab.is_visible(broken_notice) and player.dialog() is none
  expect player.clues() == ["3 Warm at tile 1 56 left"]
  expect player.headline() == "56 tiles could hide it"

  player.tab.click("Marsh")
  player.tab.click("Keep looking")
  expect player.tab.is_visible(broken_notice) and player.tab.address() == "/?pond=lake&fish=7."

  player.tab.click("Marsh")
  player.tab.click("Hide a new fish")
  expect not player.tab.is_visible(broken_notice)
  player.tab.reload()
  expect not player.tab.is_visible(broken_notice) and player.headline() == "441 tiles could hide it"
}

test "dismissing the notice leaves the address to be corrected" {
  tab = open_tab("/?pond=lake&fish=7.")
  tab.click("Dismiss")
  tab.click("Ask tile 1")
  expect not tab.is_visible(broken_notice) and tab.address() == "/?pond=lake&fish=7."
  tab.reload()
  expect tab.is_visible(broken_notice)
}

test "a broken link leaves the run as it was" {
  player = Player.at(:pool, "/?run=7")
  player.click(0)
  before = player.tab.stored(:local, "runs")
  for query in ["run=7.", "run=-1", "run=1000000", "run=8&pond=lake&fish=7", "run", "run=8&fish"] {
    player.tab.visit("/?{query}")
    expect player.tab.is_visible(broken_notice)
    expect player.dialog() is none and player.tab.address() == "/?{query}"
    expect player.figures() == "11 0 0" and player.tab.stored(:local, "runs") == before
  }
}

test "a broken link outlasts leaving the run and going back, and goes with the run's next fish" {
  player = Player.at(:pool, "/?run=7")
  player.ask(59)
  player.tab.visit("/?run=7.")
  player.tab.click("Leave the run")
  player.tab.click("Back to the run")
  expect player.tab.is_visible(broken_notice) and player.tab.address() == "/?run=7."
  player.tab.click("Next fish")
  expect not player.tab.is_visible(broken_notice) and player.tab.address() == "/"
  expect player.headline() == "232 tiles could hide it" and player.figures() == "14 1 1"
}

// Ways to write each part of a link. The first leaves it out, and the next two can be read.
const pond_parts: List<Text> = [
  "", "pond=pool", "pond=p%6Fol", "pond=Pool", "pond=", "pond", "pond=%",
]

const fish_parts: List<Text> = [
  "", "fish=7", "fish=007", "fish=7)", "fish=", "fish", "fish=%E9", "fish=99999999999999999999",
]

test "every link either opens its fish or says that it's broken, and a broken one costs no clue" {
  set_time_limit(120s)

  // One hunt is half done, and the other is over, which a good link would replace without asking.
  asked = each("[0]", "[0,9]")
  save = `{"puzzle":{"water":"pool","number":37},"asked":` + asked + "}"
  player = Player.at(:pond, "/")
  tab = player.tab
  for pond_way, pond_part in pond_parts {
    for fish_way, fish_part in fish_parts {
      tab.store(:tab, "hunt", save, is_heard: false)
      address = "/?{pond_part}&from=mail&{fish_part}"
      tab.visit(address)
      is_good = 1 <= pond_way <= 2 and 1 <= fish_way <= 2
      is_broken = not is_good and (pond_way, fish_way) != (0, 0)
      expect (address, tab.is_visible(broken_notice)) == (address, is_broken)
      if is_good {
        if asked == "[0]" { tab.click("Hide a new fish") }
        expect tab.stored(:tab, "hunt") == `{"puzzle":{"water":"pool","number":7},"asked":[]}`
      } else {
        expect player.dialog() is none and tab.stored(:tab, "hunt") == save
        expect player.clues().first() == "2 Hot at tile 1 21 left"
      }
    }
  }
}
