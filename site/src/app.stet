import ./keyboard
import ./views/deck { Deck }
import ./views/stage { Stage }
import ./views/strip { Strip }

view Page() {
  <div class="page" on.keydown={keyboard.key_down(event)} on.keyup={keyboard.key_up(event)}>
    <header class="masthead">
      <h1>"Both Twins Present"</h1>
      <p>"One child, one slow camera, and a register to fill."</p>
    </header>
    <main>
      <Stage/>
      <div class="below-stage"><Deck/><Strip/></div>
    </main>
  </div>
}
