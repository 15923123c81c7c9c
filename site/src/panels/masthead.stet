// The title, and the buttons over the picture.
import icons { Icon }
import ../chimes
import ../picture/motion
import ../session

pub view Masthead(on.new_town, on.help) {
  <header class="masthead">
    <hgroup><h1>"The Tree of Square Houses"</h1><p>"Town {session.number}"</p></hgroup>
    <div class="tools">
      <button disabled={session.town.moves.is_empty()} on.click={session.undo()}>
        <Icon name={icons.undo_2}/><span>"Undo"</span>
      </button>
      <button on.click={on.new_town()}><Icon name={icons.sprout}/><span>"New town"</span></button>
      <button
        class="icon"
        aria-label="Wind"
        data-tip="Wind"
        aria-pressed={motion.is_windy}
        on.click={motion.toggle_wind()}
      >
        <Icon name={icons.wind}/>
      </button>
      <button
        class="icon"
        aria-label="Sound"
        data-tip="Sound"
        aria-pressed={chimes.is_on}
        on.click={chimes.toggle()}
      >
        <Icon name={if chimes.is_on { icons.volume_2 } else { icons.volume_x }}/>
      </button>
      <button class="icon" aria-label="How to play" data-tip="How to play" on.click={on.help()}>
        <Icon name={icons.circle_question_mark}/>
      </button>
    </div>
  </header>
}
