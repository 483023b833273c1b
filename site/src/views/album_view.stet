// The album, which is under the game.
import icons { Icon }
import widgets/dialog
import ../album { Picture }
import ../game
import ../rules/print { Print }
import ../rules/remarks { headline }
import ./print_view { PrintView }

// A picture takes a lot of memory to show, so older ones wait until they're asked for.
const page_size = 6

pub view Album() {
  var shown = page_size
  var open_id: Text? = none
  live prints = album.newest_first

  <section class="album" aria-label="The album" tabindex="-1">
    <h2>
      "The album "
      if not album.is_unreadable { <small>{@prints.size.with_noun("print", "prints")}</small> }
    </h2>
    if album.is_unreadable {
      <p>"The album couldn't be read just now."</p>
    } else if @prints.is_empty() {
      <p>"Every attempt leaves a print here, however it comes out."</p>
    }
    <ul>
      // A print that's open stays, even if newer ones have pushed it off the page.
      for i, print in @prints {
        if i < @shown or @open_id == print.id { <Entry print={print} open_id={edit @open_id}/> }
      }
    </ul>
    if @shown < @prints.size {
      <button on.click={@shown += page_size}>"Show older prints"</button>
    }
  </section>
}

view Entry(print: Print, edit open_id: Text?) {
  var picture = Picture.being_read

  task load_picture {
    @picture = :being_read
    @picture = await album.picture_of(print)
  }

  fn open() {
    game.pause()
    @open_id = print.id

    // A read that's still under way may yet fail, so that's tried again too.
    if @picture is :unreadable | :being_read { load_picture.restart() }
  }

  action ask_to_throw_away() {
    skip if running

    if await dialog.confirm(
      "Throw this print away?",
      detail: "You keep its stars.",
      accept: "Throw it away",
      is_destructive: true,
    ) {
      album.throw_away(print)
    }
  }

  <li>
    <button class="plain" aria-label="Open {print.title()}" on.click={open()}>
      <span class="picture">
        if @picture is :found(file) { <img file={file} alt=""/> }
      </span>
      <b>{print.title()}</b>
      <small>
        "{headline(print.outcome)} " <span class="tally">{"★".repeat(print.outcome.stars())}</span>
      </small>
    </button>
    if @open_id == print.id {
      <dialog.Dialog class="viewer" aria-label={print.title()} on.close={@open_id = none}>
        <PrintView print={print} picture={@picture}>
          <button class="primary" autofocus on.click={@open_id = none}>"Close"</button>
          <button class="ghost" on.click={ask_to_throw_away()}>
            <Icon name={icons.trash_2}/>"Throw away"
          </button>
        </PrintView>
      </dialog.Dialog>
    }
  </li>
}
