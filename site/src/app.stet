import runs
import site
import extra/undo { History }
import widgets/shortcuts
import ./challenge { Challenge }
import ./challenge_view { Offer, Progress }
import ./commands
import ./experiment { Experiment }
import ./experiments_view { ExperimentsView }
import ./gauges { Gauges, SwitchOn }
import ./knocks
import ./masthead { Masthead }
import ./mirror { Mirror }
import ./mirror_view { MirrorView, SegmentButton }
import ./past { Past }
import ./segment { Segment }
import ./sky_view { SkyView }
import ./telescope
import ./timekeeper
import ./toolbar { AllAtOnce, Toolbar }
import ./touch
import ./tuner
import ./tuner_view { Nudges, Readings }
import ./undo_view { UndoButton }

const config = site.Config { base: "./", wasm: ["site/src/camera"] }

// These list the ways in which the page changes the mirror, so that a new handler or task can't add
// one unnoticed. A segment changes only through the mirror's own methods, whose claims say how.
claim never uses Segment.new except [Mirror.new]
claim never uses Segment.knock except [Mirror.knock]
claim never uses Segment.nudge except [Mirror.nudge]
claim never uses Segment.hold except [Mirror.hold]
claim never uses Segment.switch_motor except [Mirror.switch_motor]
claim never uses Segment.correct except [Mirror.tick]
claim never uses Segment.swing except [Mirror.tick]

// Then come the functions that may call each of those.
claim never uses Mirror.knock except [
  knocks.flick,
  knocks.shake,
  Experiment.arrange,
  Challenge.scrambled_mirror,
]

claim never uses Mirror.nudge except [telescope.nudge]
claim never uses Mirror.hold except [touch.move, touch.steer, touch.cancel]
claim never uses Mirror.tick except [telescope.tick]
claim never uses telescope.tick except [timekeeper.keep_time]
claim never uses Mirror.new except [telescope.opening_mirror, telescope.start_over, telescope.begin]

claim never uses Mirror.switch_motor except [
  telescope.toggle_motor,
  telescope.switch_all_motors,
  telescope.set_up,
  telescope.begin,
]

// Then come the controls that may ask for a knock or a fresh mirror.
claim never uses Mirror.knock except [
  telescope.flick,
  telescope.shove,
  telescope.set_up,
  telescope.begin,
]

claim never uses telescope.flick except [touch.tap]
claim never uses telescope.shove except [touch.move, telescope.shake]
claim never uses telescope.shake except [touch.lift, commands.press, Toolbar]
claim never uses telescope.set_up except [ExperimentsView]
claim never uses telescope.start_over except [commands.press, Masthead]
claim never uses telescope.begin except [telescope.start_challenge, telescope.try_again]
claim never uses telescope.start_challenge except [Offer]
claim never uses telescope.try_again except [Progress]

// A challenge is judged only on the page's own mirror, and only drags and nudges are moves.
claim never uses Challenge.judge except [telescope.judge]
claim never uses Challenge.count_move except [touch.begin_drag, telescope.nudge]

// Only the player switches a motor or changes a cover.
claim never uses telescope.toggle_motor except [touch.tap]
claim never uses telescope.switch_all_motors except [AllAtOnce, SwitchOn]
claim never uses telescope.toggle_cover except [touch.tap]
claim never uses telescope.cover_all except [AllAtOnce]
claim never uses telescope.uncover_all except [AllAtOnce]

// Nothing is undone unless the player asks, and nothing is redone.
claim never uses History.undo except [Past.take_back]
claim never uses History.redo
claim never uses History.clear
claim never uses Past.take_back except [telescope.undo]
claim never uses Segment.at_rest except [Mirror.at_rest]
claim never uses Mirror.at_rest except [Past.take_back]
claim never uses telescope.undo except [UndoButton, commands.press]

// Only an action adds a step to undo.
claim never uses Past.record except [telescope.remember]

claim never uses telescope.remember except [
  telescope.flick,
  telescope.shake,
  telescope.nudge,
  telescope.toggle_cover,
  telescope.toggle_motor,
  telescope.cover_all,
  telescope.uncover_all,
  telescope.switch_all_motors,
  telescope.set_up,
  telescope.start_over,
  telescope.begin,
  touch.move,
  touch.steer,
]

// Nothing else may act as the player's hand.
claim never uses touch.tap except [touch.lift, SegmentButton]
claim never uses touch.steer except [SegmentButton]
claim never uses telescope.nudge except [tuner.nudge]
claim never uses tuner.nudge except [Nudges, commands.press]
claim never uses touch.press except [MirrorView]
claim never uses touch.move except [MirrorView]
claim never uses touch.lift except [MirrorView]
claim never uses commands.press except [Keys]

// Nothing else may wait for a time, a frame or the window, so nothing else can act on a delay. None
// of these is in telescope.stet, or may call a control's functions.
claim never uses runs.sleep except [Gauges]
claim never uses Timer

claim never uses Window except [
  timekeeper.keep_time,
  mirror_view.paint,
  sky_view.film,
  touch.let_go_on_blur,
  Window.focus,
  Window.matches_media,
  Window.scroll_into_view,
  shortcuts.Sheet,
]

view Page() {
  <Keys>
    <Masthead/>
    <div class="stage">
      <MirrorView/>
      <SkyView><UndoButton/></SkyView>
      <Toolbar/>
      if touch.tool == :tune {
        <Nudges/>
        <Readings/>
      }
      if telescope.first_light is some(attempt) { <Progress attempt={attempt}/> }
      <Gauges/>
    </div>
    <ExperimentsView/>
  </Keys>
}

// This is apart from Page so that the views inside it aren't allowed to make up a key press.
view Keys(children: view()) {
  <main class="dark" on.keydown={commands.press(event)}>children()</main>
}
