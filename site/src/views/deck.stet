// The panel under the stage, which says what to do and has the buttons for it.
import icons { Icon }
import ../controls
import ../game
import ../pointer
import ../projector
import ../rules/briefings { advice, predicament }
import ../rules/coach { Cue }
import ../rules/units { Side }

pub view Deck() {
  <div class="deck">
    match game.phase {
      :ready | :finished(_, _) => <Briefing/>
      :paused => <Paused/>
      :playing | :hurrying | :developing => <Playing/>
    }
  </div>
}

view Briefing() {
  <p class="cue">{predicament(game.class)}</p>
  <p>{advice(game.class)}</p>
  <div class="row">
    <button class="primary" id="start" autofocus on.click={game.start()}>
      "Take the photograph"
    </button>
    <button on.click={projector.show_how(game.class)}>"Show me how"</button>
    <p class="keys">
      <b>"Hold"</b> " "
      <span class="wide-only"><kbd>"Space"</kbd> <kbd>"←"</kbd> <kbd>"→"</kbd> " or "</span>
      "the picture to run. "
      <b>"Let go"</b>
      " to pop up."
    </p>
  </div>
}

view Paused() {
  <p class="cue" role="status">"Paused. Nobody move."</p>
  <div class="row">
    <button class="primary" autofocus on.click={game.resume()}>"Carry on"</button>
    <button on.click={game.skip_to_print()}>"Skip to the print"</button>
  </div>
}

view Playing() {
  live is_hurrying = game.phase != :playing

  <p class="cue" class.urgent={game.cue is :stay_put | :take_cover | :caught} role="status">
    if @is_hurrying and game.cue != :caught { "Winding on…" } else { {words_for(game.cue)} }
  </p>
  <div class="row">
    <RunButton side={:left}/>
    <RunButton side={:right}/>
    <Suspicion percent={game.attempt.suspicion()}/>
    <button class="ghost" disabled={@is_hurrying} on.click={game.pause()}>"Pause"</button>
    <button class="ghost" disabled={@is_hurrying} on.click={game.skip_to_print()}>
      "Skip to the print"
    </button>
  </div>
}

pub view Suspicion(percent: Int) {
  <label class="suspicion">"Suspicion" <progress max="100" value={percent}></progress></label>
}

view RunButton(side: Side) {
  <button
    class="run"
    class.held={controls.held == side}
    aria-label="Hold to run {side.name}"
    tabindex="-1"
    on.pointerdown={pointer.down(event, :run_button(side))}
    on.pointermove={pointer.follow()}
    on.contextmenu.prevent={}
  >
    <Icon name={if side == :left { icons.arrow_left } else { icons.arrow_right }}/>
  </button>
}

fn words_for(cue: Cue) -> Text {
  match cue {
    :hold_still(name) => "You're {name}. Keep still until the light has passed."
    :run(name) => "Now! Hold to run to {name}'s place."
    :let_go_at(name) => "Let go at {name}'s place."
    :stay_put => "The way ahead is watched, or soon will be. Stay put."
    :take_cover => "Teacher! Let go now, and pop up."
    :all_taken => "The camera has passed every place."
    :caught => "Caught! The camera carries on without you."
  }
}
