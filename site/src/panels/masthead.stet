// The title, and the buttons over the picture.
import icons { Icon }
import ../picture/motion

pub view Masthead() {
  <header class="masthead">
    <h1>"The Tree of Square Houses"</h1>
    <div class="tools">
      <button
        class="icon"
        aria-label="Wind"
        aria-pressed={motion.is_windy}
        on.click={motion.toggle_wind()}
      >
        <Icon name={icons.wind}/>
      </button>
    </div>
  </header>
}
