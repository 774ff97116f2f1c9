// How to play.
import widgets/dialog
import widgets/shortcuts
import ./keys

pub view Help(on.close) {
  <dialog.Dialog class="help" aria-label="How to play" on.close={on.close()}>
    <h2 tabindex="-1" autofocus>"How to play"</h2>
    <p>
      "A golden fish hides under one tile. Ask any tile, and it says how many steps away the fish "
      "is, where a step crosses one edge and stays in the water. Ask the fish's own tile to catch it."
    </p>
    <h3>"Follow the light"</h3>
    <p>
      "The lit tiles are exactly those that agree with every answer. Drag the water to reach them. "
      "Lamps on the rim point to the ones that are too far off to see, and you can tap a lamp to go "
      "there."
    </p>
    <h3>"Why triangulating fails"</h3>
    <p>
      "Every tile is really the same size. The pond is a hyperbolic plane, where each ring has over "
      "twice the tiles of the last, so most of the pond is shore. From far away, the routes to the "
      "lit tiles all share one trunk, and every distant tile tells you much the same thing. Watch "
      "the pale lines, and ask where they branch into routes of different lengths."
    </p>
    <h3>"The run"</h3>
    <p>
      "A run is fish after fish, in each pond in turn, from one purse of 12 questions. Each question "
      "costs one, and each catch adds 3. If a question empties the purse without a catch, the fish "
      "gets away and the run is over."
    </p>
    <p>
      "Good questions are free. The mark is the chart's average for the tile that the heron would "
      "hint at, and any tile with a lower average is free to ask, even a dark one. A tie pays. The "
      "chart's button gives the price before you ask, and hints cost nothing."
    </p>
    <p>
      "The browser keeps one run, which you can leave and go back to, and the most fish that you've "
      "caught in one. Starting a run in which you've already asked a question is practice, and sets "
      "no best."
    </p>
    <h3>"Today's run"</h3>
    <p>
      "Its number is the date on your calendar, so everyone who plays that day hunts the same fish. "
      "On a later day, a reload or going back to the run starts that day's in its place. If you're "
      "partway through the old one, you're asked first."
    </p>
    <h3>"Keys"</h3>
    <shortcuts.Sheet commands={keys.commands}/>
    <button class="primary" on.click={on.close()}>"Back to the pond"</button>
  </dialog.Dialog>
}
