// The controls under the mirror.
import icons { Icon }
import ./telescope
import ./touch { Tool }

pub view Toolbar() {
  <div class="toolbar">
    <div class="segmented" role="group" aria-label="What a tap does">
      for tool in Tool.all {
        <button aria-pressed={touch.tool == tool} on.click={touch.choose(tool)}>
          match tool {
            :flick => <Icon name={icons.pointer}/>
            :cover => <Icon name={icons.eye_off}/>
            :motor => <Icon name={icons.settings}/>
            :tune => <Icon name={icons.crosshair}/>
          }
          {tool.label}
        </button>
      }
    </div>
    <button class="primary" aria-label="Shake the frame" on.click={telescope.shake()}>
      <Icon name={icons.vibrate}/><span>"Shake"<span class="if-room">" the frame"</span></span>
    </button>
    <p class="hint">{touch.tool.hint}<AllAtOnce/></p>
  </div>
}

pub view AllAtOnce() {
  claim never uses telescope.shake

  match touch.tool {
    :flick | :tune => {}
    :cover => {
      <button class="link" on.click={telescope.cover_all()}>"Cover all"</button>
      <button class="link" on.click={telescope.uncover_all()}>"Uncover all"</button>
    }
    :motor => {
      <button class="link" on.click={telescope.switch_all_motors(false)}>"All off"</button>
      <button class="link" on.click={telescope.switch_all_motors(true)}>"All on"</button>
    }
  }
}
