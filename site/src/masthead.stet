// The title, and the controls that apply to the whole page.
import icons { Icon }
import ./settings
import ./telescope
import ./wind { Wind }

pub view Masthead() {
  <header class="masthead">
    <hgroup>
      <h1>"Eighteen Trembling Mirrors"</h1>
      <p>"Nobody is allowed to touch a telescope’s mirror. This one is built for it."</p>
    </hgroup>
    <div class="options">
      <div class="segmented" role="group" aria-label="Wind">
        for wind in Wind.all {
          <button aria-pressed={settings.wind == wind} on.click={settings.set_wind(wind)}>
            {wind.label}
          </button>
        }
      </div>
      <button class="ghost" on.click={telescope.start_over()}>
        <Icon name={icons.rotate_ccw}/>"Start over"
      </button>
    </div>
  </header>
}
