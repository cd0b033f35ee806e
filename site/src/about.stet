// The dialog that explains what the player is seeing.
import widgets/dialog
import widgets/shortcuts
import ./commands

pub view About(on.close) {
  <dialog.Dialog class="about" aria-label="How it works" on.close={on.close()}>
    <h2 tabindex="-1" autofocus>"How it works"</h2>
    <p>
      <strong>"One beam each. "</strong>
      "Every uncovered hexagon reflects its own copy of the star. Tilt it and that copy moves. "
      "Cover it and that copy goes."
    </p>
    <p>
      <strong>"Stripes. "</strong>
      "Light is a wave, so where two copies overlap they add up in some places and cancel in "
      "others. The farther apart the two hexagons are, the finer the stripes. When all eighteen "
      "arrive in step, the stripes cancel almost everywhere, and leave a point with six spikes."
    </p>
    <p>
      <strong>"Motors. "</strong>
      "A knock makes a hexagon’s mount slip, and its springs can’t undo that. Each lamp is a sensor "
      "that compares the two sides of an edge, and is green when they’re flush. A motor sees only "
      "the sensors round its own hexagon, and never the star. The hub in the middle doesn’t move, "
      "so in the end they all line up with that."
    </p>
    <p>
      <strong>"Tune. "</strong>
      "Tap or drag a hexagon to choose it. Left, Right, Up and Down move its spot, which has a ring "
      "round it, or an arrow if it’s outside the close-up. Raise and Lower move the whole segment. A "
      "nudge is Coarse, 500 nm, or Fine, 50 nm, as far as the stops at 7,500 nm, and a motor that’s "
      "on works against it. The readings show how its mount is tilted, and how far it stands above "
      "(+) or below (−) each neighbor."
    </p>
    <p>
      <strong>"First light. "</strong>
      "Line up 3, 6 or 18 scrambled segments by hand, as Webb’s team did. First stack the spots, "
      "until no mount is tilted by more than 80 nm. Then phase them: level each segment, working "
      "outward from the hub. You win when the mirror, at rest, would have a Sharpness of at least "
      "90% and a Largest step of at most 200 nm, with nothing covered or held. A segment that’s "
      "1,000 nm out looks nearly right, so trust its edges. Each drag or nudge is a move, and "
      "switching on any motor ends the attempt unwon. Switching it off again doesn’t reopen it."
    </p>
    <p>
      <strong>"Undo. "</strong>
      "Undo, U or Ctrl+Z takes back your last action, as far as the last 100. Every mount, cover and "
      "switch goes back to how it was just before, and so does First light, with its moves, even if "
      "a motor has been on since, because Undo takes back the motors’ work too. There’s no redo."
    </p>
    <p>
      <strong>"What’s real. "</strong>
      "The layout and the names are the James Webb Space Telescope’s, and the star is worked out "
      "from the waves, in false color. But Webb lines up its mirror from pictures of a star. It’s "
      "the Keck telescopes that use edge sensors, and nobody’s springs are this soft."
    </p>
    <p>
      <strong>"Keys. "</strong>
      "Tab goes to a hexagon, and Enter taps it. To drag it, hold Shift and press the arrows. "
      "With Tune, Enter chooses it, and the arrows alone nudge the chosen one."
    </p>
    <shortcuts.Sheet commands={commands.all}/>
    <footer><button class="primary" on.click={on.close()}>"Back to the mirror"</button></footer>
  </dialog.Dialog>
}
