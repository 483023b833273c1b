import ./game
import ./keyboard
import ./views/deck { Deck }
import ./views/print_view { PrintView }
import ./views/stage { Stage }
import ./views/strip { Strip }

view Page() {
  <div class="page" on.keydown={keyboard.key_down(event)} on.keyup={keyboard.key_up(event)}>
    <header class="masthead">
      <h1>"Both Twins Present"</h1>
      <p>"One child, one slow camera, and a register to fill."</p>
    </header>
    <main>
      if game.phase is :finished(print, picture) {
        <PrintView print={print} picture={picture}>
          <button class="primary" autofocus on.click={game.start()}>"Take it again"</button>
        </PrintView>
      } else {
        <Stage/>
        <div class="below-stage"><Deck/><Strip/></div>
      }
    </main>
  </div>
}
