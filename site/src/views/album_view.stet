// The album, which is under the game.
import icons { Icon }
import widgets/dialog
import ../album
import ../game
import ../rules/print { Print }
import ../rules/remarks { headline }
import ./print_view { PrintView }

// A picture takes a lot of memory to show, so older ones wait until they're asked for.
const page_size = 6

pub view Album() {
  var shown = page_size
  live prints = album.newest_first

  <section class="album" aria-label="The album" tabindex="-1">
    <h2>"The album " <small>{@prints.size.with_noun("print", "prints")}</small></h2>
    if @prints.is_empty() {
      <p>"Every attempt leaves a print here, however it comes out."</p>
    }
    <ul>
      for print in @prints[..min(@shown, @prints.size)] { <Entry print={print}/> }
    </ul>
    if @shown < @prints.size {
      <button on.click={@shown += page_size}>"Show older prints"</button>
    }
  </section>
}

view Entry(print: Print) {
  var picture: File? = none
  var is_open = false

  task load_picture { @picture = await album.picture_of(print) }

  fn open() {
    game.pause()
    @is_open = true
  }

  action ask_to_throw_away() {
    skip if running

    if await dialog.confirm(
      "Throw this print away?",
      detail: "You keep its stars.",
      accept: "Throw it away",
      is_destructive: true,
    ) {
      album.throw_away(print)
    }
  }

  <li>
    <button class="plain" aria-label="Open {print.title()}" on.click={open()}>
      <span class="picture">
        if @picture is some(file) { <img file={file} alt=""/> }
      </span>
      <b>{print.title()}</b>
      <small>
        "{headline(print.outcome)} " <span class="tally">{"★".repeat(print.outcome.stars())}</span>
      </small>
    </button>
    if @is_open {
      <dialog.Dialog class="viewer" aria-label={print.title()} on.close={@is_open = false}>
        <PrintView print={print} picture={@picture}>
          <button class="primary" autofocus on.click={@is_open = false}>"Close"</button>
          <button class="ghost" on.click={ask_to_throw_away()}>
            <Icon name={icons.trash_2}/>"Throw away"
          </button>
        </PrintView>
      </dialog.Dialog>
    }
  </li>
}
