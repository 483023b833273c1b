// A finished print, with the register that was taken from it.
import browser
import icons { Icon }
import extra/zoomable { Zoomable }
import ../album { Picture }
import ../art/mount { margin, mount_height }
import ../art/pupils { back_row_y }
import ../game
import ../projector
import ../rules/outcome { Line, Outcome, Star }
import ../rules/print { Print }
import ../rules/register { narrowest_face, widest_face }
import ../rules/remarks { headline, percent_of_true, remark }

// A close-up is this many columns across, and a gauge goes up to this many.
const close_up_size = 128.0
const gauge_size = 80

// `children` are more buttons.
pub view PrintView(print: Print, picture: Picture, children: view()) {
  <article class="print-view" aria-label={print.title()}>
    <div class="frame" on.mount={await bring_into_view(element)}>
      match picture {
        :found(file) => {
          <Zoomable label="The print" fills={true}><img file={file} alt={print.title()}/></Zoomable>
        }
        :missing => <p>"This browser has no picture for this print."</p>
        :unreadable => <p>"This picture couldn't be read just now."</p>
        :being_read => {}
      }
    </div>
    <div class="summary">
      <h2 class.passed={print.outcome.has(:full_register)}>{headline(print.outcome)}</h2>
      <Stars outcome={print.outcome}/>
      <div class="row">
        children()
        if print.holds is not none {
          <button disabled={game.is_under_way} on.click={projector.watch_back(print)}>
            "Watch it back"
          </button>
        }
        if picture is :found(file) {
          <button class="ghost" on.click={Files.download(file)}>
            <Icon name={icons.download}/>"Save"
          </button>
        }
      </div>
    </div>
    <ul class="register" aria-label="The register">
      for line in print.outcome.lines key line.name {
        <RegisterLine line={line} picture={picture}/>
      }
    </ul>
  </article>
}

// The browser scrolls to the button that takes the focus, which in a short window hides the
// picture.
fn bring_into_view(frame: HTMLElement) {
  await next_draw()
  frame.scroll_into_view(block: :nearest)
}

view Stars(outcome: Outcome) {
  <ul class="stars">
    for star in Star.all {
      <li class.earned={outcome.has(star)}>
        <span role="img" aria-label={if outcome.has(star) { "Earned" } else { "Not earned" }}>
          if outcome.has(star) { "★" } else { "☆" }
        </span>
        <b>{star.title}</b>
        <small>{star.hint}</small>
      </li>
    }
  </ul>
}

view RegisterLine(line: Line, picture: Picture) {
  live is_present = line.mark.verdict == :present

  <li class.present={@is_present}>
    if picture is :found(file) { <CloseUp line={line} file={file}/> }
    <h3>
      {line.name} " "
      <span class="stamp">
        if @is_present { "Present" } else { "Absent" }
      </span>
    </h3>
    if line.mark.verdict != :absent { <Gauge width={line.mark.width}/> }
    <p class="remark">{remark(line.mark.verdict)}</p>
  </li>
}

view CloseUp(line: Line, file: File) {
  fn percent(columns: F64) -> F64 { columns * 100.0 / close_up_size }

  <div class="close-up">
    <img
      file={file}
      alt="{line.name}'s place, close up"
      style.height="{percent(mount_height)}%"
      style.left="{50.0 - percent(margin + F64(line.column))}%"
      style.top="{42.0 - percent(margin + back_row_y)}%"
    />
  </div>
}

// Shows a face's width against the range that's believed.
view Gauge(width: Int) {
  fn percent(columns: Int) -> Int { min(columns, gauge_size) * 100 / gauge_size }

  <div class="gauge" aria-hidden="true">
    <div
      class="believed"
      style.left="{percent(narrowest_face)}%"
      style.right="{100 - percent(widest_face)}%"
    ></div>
    <div class="needle" style.left="{percent(width)}%"></div>
  </div>
  <p class="width">"{percent_of_true(width)}% of true width"</p>
}
