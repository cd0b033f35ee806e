// The offer of First light, and the panel that says what to do next.
import ./challenge { Challenge, sharpness_goal, step_goal }
import ./telescope
import ./tuner

pub view Offer() {
  <div class="offer" role="group" aria-label="First light">
    <strong>"First light"</strong>
    <small>"Line the mirror up by hand. How many segments?"</small>
    <div>
      for size in challenge.sizes {
        <button
          class="small"
          aria-label="First light with {size} segments"
          on.click={
            telescope.start_challenge(size)
            go_to_mirror()
          }
        >
          "{size}"
        </button>
      }
    </div>
  </div>
}

pub view Progress(attempt: Challenge) {
  live moves = attempt.moves.with_noun("move", "moves")

  <section class="progress" class.won={attempt.outcome == :won} aria-label="The challenge">
    <div role="status">
      match attempt.outcome {
        :playing => <NextStep/>
        :won => {
          <h2>"First light!"</h2>
          <p>"You lined the mirror up by hand, in {@moves}."</p>
        }
        :taken_over => {
          <h2>"The motors took over."</h2>
          <p>"To win, leave every motor off."</p>
        }
      }
    </div>
    if attempt.outcome == :playing { <span class="moves">{@moves}</span> }
    <button
      class="link"
      on.click={
        telescope.try_again()
        go_to_mirror()
      }
    >
      "Try again"
    </button>
  </section>
}

view NextStep() {
  if telescope.to_stack.is_empty() {
    <h2>"Phase"</h2>
    <p>
      "Level each segment with Raise and Lower, working outward from the hub. "
      "Get Sharpness to at least {sharpness_goal}%, "
      "and Largest step to at most {step_goal} nm."
      if not telescope.covered.is_empty() { " Uncover them all to finish." }
    </p>
  } else {
    <h2>"Stack"</h2>
    <p>
      "{telescope.to_stack.size.with_noun("spot", "spots")} to stack. "
      "With Tune, choose each hexagon that has a blue ring, and nudge its tilt toward 0."
    </p>
  }
}

// The button that was pressed may be a long way down the page.
fn go_to_mirror() {
  Window.focus("segment-{tuner.chosen.label}")
  Window.scroll_into_view("sky")
}
