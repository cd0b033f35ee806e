// The row of things to try.
import ./challenge_view { Offer }
import ./experiment { Experiment }
import ./telescope

pub view ExperimentsView() {
  <section class="experiments" aria-label="Things to try">
    <Offer/>
    for experiment in Experiment.all {
      <button class="plain" on.click={set_up(experiment)}>
        <strong>{experiment.title}</strong>
        <small>{experiment.description}</small>
      </button>
    }
  </section>
}

// In a small window, the star has been scrolled away to reach these buttons.
fn set_up(experiment: Experiment) {
  telescope.set_up(experiment)
  Window.scroll_into_view("sky")
}
