// The title, and the controls that apply to the whole page.
import icons { Icon }
import ./about { About }
import ./chimes
import ./settings
import ./telescope
import ./wind { Wind }

pub view Masthead() {
  var is_about_open = false

  <header class="masthead">
    <hgroup>
      <h1>"Eighteen Trembling Mirrors"</h1>
      <p>"Nobody is allowed to touch a telescope’s mirror. This one is built for it."</p>
    </hgroup>
    <div class="options">
      <div class="segmented" role="group" aria-label="Wind">
        for wind in Wind.all {
          <button aria-pressed={settings.wind == wind} on.click={settings.set_wind(wind)}>
            {wind.label}
          </button>
        }
      </div>
      <button class="ghost" aria-pressed={chimes.is_on} on.click={chimes.toggle()}>
        <Icon name={if chimes.is_on { icons.volume_2 } else { icons.volume_x }}/>"Sound"
      </button>
      <button class="ghost" on.click={telescope.start_over()}>
        <Icon name={icons.rotate_ccw}/>"Start over"
      </button>
      <button class="ghost" on.click={@is_about_open = true}>
        <Icon name={icons.info}/>"How it works"
      </button>
    </div>
  </header>
  if @is_about_open { <About on.close={@is_about_open = false}/> }
}
