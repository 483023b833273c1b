import widgets/dialog
import widgets/tabs
import widgets/toasts
import ./album
import ./art/printing
import ./darkroom
import ./game
import ./rules/attempt { Attempt }
import ./keyboard
import ./pointer
import ./projector
import ./reprint { Reprint }
import ./rules/noises { noises }
import ./rules/outcome { Outcome }
import ./rules/print { Print }
import ./rules/progress { Progress }
import ./rules/recording { Recorder }
import ./rules/register
import ./rules/replay { Replay }
import ./speaker
import ./views/album_view { Album }
import ./views/class_tabs { ClassTabs }
import ./views/deck { Deck }
import ./views/print_view { PrintView }
import ./views/replay_view { ReplayView }
import ./views/sound_button { SoundButton }
import ./views/stage { Stage }
import ./views/strip { Strip }

// Every picture is mounted with the register of the attempt that has just been played, and the
// album keeps each print with its own picture.
claim before darkroom.develop(print) { game.record_print returned print }
claim before album.keep(print, picture) { darkroom.develop(print) returned some(picture) }

// Nothing earns a print, a star or a number but the end of the player's own attempt.
claim never uses Progress.record except [game.record_print]
claim never uses game.record_print except [game.develop]
claim never uses game.develop except [game.run_camera]

// Pictures are only read by `picture_of`, which has a claim of its own.
claim never uses Storage.get_file except [album.picture_of]

// Nothing but `tick` moves the player's attempt on, and a print is only drawn by that or from a
// film. Each of those has claims of its own. A replay has an attempt to itself.
claim never uses Attempt.step except [game.tick, Replay.step]
claim never uses Recorder.step except [game.tick]
claim never uses darkroom.expose except [game.tick]

claim never uses printing.print_column except [
  darkroom.expose,
  darkroom.print_film,
  Reprint.print_ahead,
]

// A face on an unfinished film can still grow, so the stage and the sounds only go by rulings.
claim never uses register.mark except [Outcome.of]

// The fanfare is only for a full register, and any other sound comes from the rules, by a `tick`.
claim never uses speaker.play except [game.tick, game.develop, projector.tick]

claim before speaker.play(noise) {
  if noise == :fanfare {
    any game.record_print returned print { print.outcome.has(:full_register) }
  } else {
    any noises returned heard { heard.has(noise) }
  }
}

// Nothing goes on without the player. A key that's let go in another window is never reported.
task pause_when_away {
  loop {
    await Window.wait_for(["blur", "visibilitychange"])
    game.pause()
    projector.pause()
  }
}

view Page() {
  <div
    class="page"
    class.under-way={game.is_under_way}
    on.mount={keyboard.listen_for_running()}
    on.keydown={keyboard.key_down(event)}
    on.keyup={keyboard.key_up(event)}
    on.pointerup={pointer.up(event)}
    on.pointercancel={pointer.up(event)}
  >
    <header class="masthead">
      <h1>"Both Twins Present"</h1>
      <p>"One child, one slow camera, and a register to fill."</p>
      <SoundButton/>
    </header>
    <main>
      <ClassTabs/>
      <tabs.Panel id="classes">
        if game.phase is :finished(print, developed) {
          picture: album.Picture = if developed is some(file) { :found(file) } else { :missing }
          <PrintView print={print} picture={picture}><WhatNext print={print}/></PrintView>
        } else {
          <Stage/>
          <div class="below-stage"><Deck/><Strip/></div>
        }
      </tabs.Panel>
      <Album/>
    </main>
    if projector.reel is some(reel) { <ReplayView reel={reel}/> }
    <dialog.ConfirmDialog/>
    <toasts.ToastList/>
  </div>
}

view WhatNext(print: Print) {
  if print.outcome.has(:full_register) and print.class.next() is some(next) {
    <button class="primary" autofocus on.click={game.choose(next)}>"On to {next.title}"</button>
    <button on.click={game.start()}>"Take it again"</button>
  } else {
    <button class="primary" autofocus on.click={game.start()}>"Take it again"</button>
  }
  if print.outcome.stars() == 0 {
    <button on.click={projector.show_how(print.class)}>"Show me how"</button>
  }
}
