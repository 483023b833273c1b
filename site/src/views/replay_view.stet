// A replay or an example, which fills the window and leaves the page behind it just as it was.
import icons { Icon }
import widgets/dialog
import ../keyboard
import ../projector { Reel }
import ../rules/moments { KeyMoment, moments }
import ../rules/remarks { sighting }
import ../rules/units { Side, ticks_per_second, ticks_per_tenth, time_in_words }
import ./deck { Suspicion }
import ./sound_button { SoundButton }
import ./stage { ReplayStage }
import ./strip { ReplayStrip }

pub view ReplayView(reel: Reel) {
  live listed = moments(reel.sitting, reel.holds)

  <dialog.Dialog
    class="replay"
    aria-label="{reel.kind.title}: {reel.title}"
    on.close={projector.close()}
    on.keydown={keyboard.key_down(event)}
    on.keyup.space.prevent={}
  >
    <header>
      <h2><span class="kind">{reel.kind.title}</span> " {reel.title}"</h2>
      <SoundButton/>
      <button on.click={projector.close()}>"Close"</button>
    </header>
    <ReplayStage/>
    <Transport marked={@listed}/>
    <div class="details">
      <div class="readout">
        <Held side={projector.replay.held()}/>
        <Suspicion percent={projector.replay.attempt.suspicion()}/>
        <p class="sighting" role="status">{sighting(projector.replay.attempt) else ""}</p>
      </div>
      <ReplayStrip/>
      <Moments listed={@listed}/>
    </div>
  </dialog.Dialog>
}

view Transport(marked: [KeyMoment]) {
  live tick = projector.replay.tick()
  live end = projector.replay.last_tick()

  // The slider moves in whole tenths, as the time that's beside it does.
  fn seconds(ticks: Int) -> F64 { F64(ticks / ticks_per_tenth) / 10.0 }
  fn ticks(time: F64) -> Int {
    (time * F64(ticks_per_second)).round().to_int() else panic("a slider has a number")
  }

  <div class="transport">
    <button
      class="primary icon"
      autofocus
      aria-label={if projector.is_playing { "Pause" } else { "Play" }}
      on.click={projector.play_or_pause()}
    >
      <Icon name={if projector.is_playing { icons.pause } else { icons.play }}/>
    </button>
    <button aria-pressed={projector.is_half_speed} on.click={projector.toggle_half_speed()}>
      "Half speed"
    </button>
    <div class="slider">
      <div class="marks" aria-hidden="true">
        for i, moment in marked key i {
          <span
            class.good={moment.event is :present(_)}
            style.left="{F64(moment.tick) * 100.0 / F64(@end - @end % ticks_per_tenth)}%"
          ></span>
        }
      </div>
      <input
        type="range"
        aria-label="Time"
        aria-valuetext={time_in_words(@tick)}
        min="0"
        max={seconds(@end)}
        step="0.1"
        value={seconds(@tick)}
        on.pointerdown={projector.jump_to(@tick)}
        on.input={projector.scrub_to(ticks(value))}
      />
    </div>
    <p class="time"><b>{time_in_words(@tick)}</b> <small>" of {time_in_words(@end)}"</small></p>
  </div>
}

view Moments(listed: [KeyMoment]) {
  live latest = listed.find_last_where(moment => moment.tick <= projector.replay.tick())

  <ol class="moments" aria-label="Moments">
    for i, moment in listed key i {
      <li>
        <button
          class="plain"
          class.good={moment.event is :present(_)}
          aria-current={@latest == i}
          on.click={projector.jump_to(moment.tick)}
        >
          <b>{time_in_words(moment.tick)}</b> " " <span>{moment.event.in_words()}</span>
        </button>
      </li>
    }
  </ol>
}

view Held(side: Side?) {
  <p class="holding" class.held={side is not none}>
    match side {
      some(:left) => "← Holding left"
      some(:right) => "Holding right →"
      none => "Nothing held"
    }
  </p>
}
