import runs
import site
import extra/undo { History }
import widgets/shortcuts
import ./challenge { Challenge }
import ./challenge_view { Offer, Progress }
import ./commands
import ./experiment { Experiment }
import ./experiments_view { ExperimentsView }
import ./gauges { Gauges, SwitchOn }
import ./knocks
import ./masthead { Masthead }
import ./mirror { Mirror }
import ./mirror_view { MirrorView, SegmentButton }
import ./past { Past }
import ./segment { Segment }
import ./sky_view { SkyView }
import ./telescope
import ./timekeeper
import ./toolbar { AllAtOnce, Toolbar }
import ./touch
import ./tuner
import ./tuner_view { Nudges, Readings }
import ./undo_view { UndoButton }

const config = site.Config { base: "./", wasm: ["site/src/camera"] }

// style.css lays the page out in one of these ways.
type Arrangement = full | tuning | challenge

live arrangement: Arrangement = if touch.tool == :tune {
  :tuning
} else if telescope.first_light is not none {
  :challenge
} else {
  :full
}

view Page() {
  <Keys>
    <Masthead/>
    <div class="stage">
      <MirrorView/>
      <SkyView><UndoButton/></SkyView>
      <Toolbar/>
      if touch.tool == :tune {
        <Nudges/>
        <Readings/>
      }
      if telescope.first_light is some(attempt) { <Progress attempt={attempt}/> }
      <Gauges/>
    </div>
    <ExperimentsView/>
  </Keys>
}

// This is apart from Page so that the views inside it aren't allowed to make up a key press.
view Keys(children: view()) {
  <main class="dark {@arrangement.name}" on.keydown={commands.press(event)}>children()</main>
}

// The rest of this file says who may call what, rule by rule, so that a new handler or task can't
// break one unnoticed. The lists cover the whole page only because they're in its main file.
//
// A function in a list may make the call at any depth. So a group of lists is a chain, which leads
// from the call out to the only controls that can ask for it.

// ---- Rule: only a motor corrects a segment, and only as time passes.

claim never uses Segment.correct except [Mirror.tick]
claim never uses Segment.swing except [Mirror.tick]
claim never uses Mirror.tick except [telescope.tick]
claim never uses telescope.tick except [timekeeper.keep_time]

// ---- Rule: apart from that, only the player moves a mount. Undo has a rule of its own, below.

// By a knock. A call of Mirror.knock has to pass both of its lists. The first says whose code may
// work out a knock, and the second which of the telescope's actions may run that code.
claim never uses Segment.knock except [Mirror.knock]

claim never uses Mirror.knock except [
  knocks.flick,
  knocks.shake,
  Experiment.arrange,
  Challenge.scrambled_mirror,
]

claim never uses Mirror.knock except [
  telescope.flick,
  telescope.shove,
  telescope.set_up,
  telescope.begin,
]

claim never uses telescope.flick except [touch.tap]
claim never uses telescope.shove except [touch.move, telescope.shake]
claim never uses telescope.shake except [touch.lift, commands.press, Toolbar]

// By a drag.
claim never uses Segment.hold except [Mirror.hold]
claim never uses Mirror.hold except [touch.move, touch.steer, touch.cancel]

// By a nudge.
claim never uses Segment.nudge except [Mirror.nudge]
claim never uses Mirror.nudge except [telescope.nudge]
claim never uses telescope.nudge except [tuner.nudge]
claim never uses tuner.nudge except [Nudges, commands.press]

// By a fresh start, which is an experiment, Start over or a challenge.
claim never uses Segment.new except [Mirror.new]
claim never uses Mirror.new except [telescope.opening_mirror, telescope.start_over, telescope.begin]
claim never uses telescope.set_up except [ExperimentsView]
claim never uses telescope.start_over except [commands.press, Masthead]
claim never uses telescope.begin except [telescope.start_challenge, telescope.try_again]
claim never uses telescope.start_challenge except [Offer]
claim never uses telescope.try_again except [Progress]

// ---- Rule: only the player switches a motor or changes a cover.

claim never uses Segment.switch_motor except [Mirror.switch_motor]

claim never uses Mirror.switch_motor except [
  telescope.toggle_motor,
  telescope.switch_all_motors,
  telescope.set_up,
  telescope.begin,
]

claim never uses telescope.toggle_motor except [touch.tap]
claim never uses telescope.switch_all_motors except [AllAtOnce, SwitchOn]
claim never uses telescope.toggle_cover except [touch.tap]
claim never uses telescope.cover_all except [AllAtOnce]
claim never uses telescope.uncover_all except [AllAtOnce]

// ---- Rule: First light judges only the page's own mirror, and counts only drags and nudges.

claim never uses Challenge.judge except [telescope.judge]
claim never uses Challenge.count_move except [touch.begin_drag, telescope.nudge]

// ---- Rule: only an action adds a step to undo.

claim never uses Past.record except [telescope.remember]

claim never uses telescope.remember except [
  telescope.flick,
  telescope.shake,
  telescope.nudge,
  telescope.toggle_cover,
  telescope.toggle_motor,
  telescope.cover_all,
  telescope.uncover_all,
  telescope.switch_all_motors,
  telescope.set_up,
  telescope.start_over,
  telescope.begin,
  touch.move,
  touch.steer,
]

// ---- Rule: nothing is undone unless the player asks, and nothing is redone.

claim never uses Segment.at_rest except [Mirror.at_rest]
claim never uses Mirror.at_rest except [Past.take_back]
claim never uses History.undo except [Past.take_back]
claim never uses Past.take_back except [telescope.undo]
claim never uses telescope.undo except [UndoButton, commands.press]
claim never uses History.redo
claim never uses History.clear

// ---- Rule: left alone, the page does nothing in the player's name.

// Only these views pass on a touch or a key. That ends the chains above which lead to one.
claim never uses touch.tap except [touch.lift, SegmentButton]
claim never uses touch.steer except [SegmentButton]
claim never uses touch.press except [MirrorView]
claim never uses touch.move except [MirrorView]
claim never uses touch.lift except [MirrorView]
claim never uses commands.press except [Keys]

// Nothing else may wait for a time, a frame or the window, so nothing else can act on a delay. None
// of these is in telescope.stet, or may call a control's functions.
claim never uses runs.sleep except [Gauges]
claim never uses Timer

claim never uses Window except [
  timekeeper.keep_time,
  mirror_view.paint,
  sky_view.film,
  touch.let_go_on_blur,
  Window.focus,
  Window.matches_media,
  Window.scroll_into_view,
  shortcuts.Sheet,
]
