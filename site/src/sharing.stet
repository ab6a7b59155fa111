// A link that carries a whole ballet.
import browser
import router
import widgets/dialog
import widgets/toasts
import ./ballet
import ./commands
import ./performance { Performance }

pub action copy_link() {
  skip if running

  show = ballet.show else return
  link = "{window.origin}{window.location.pathname}?ballet={show.notation()}"
  if await Clipboard.write(link) {
    toasts.show("Copied a link to this ballet.", kind: :success)
  } else {
    commands.open(:uncopied_link(link))
  }
}

// A toast has only plain text, in which the link couldn't be selected by itself.
pub view UncopiedLink(link: Str, on.close) {
  <dialog.Dialog aria-label="This ballet's link" on.close={on.close()}>
    <p>"This browser wouldn't copy the link, so here it is to copy by hand."</p>
    <p class="address" on.mount={document.get_selection()?.select_all_children(element)}>{link}</p>
    <footer><button class="primary" on.click={on.close()}>"Close"</button></footer>
  </dialog.Dialog>
}

// The visitor's own match is left as it was, and is there when the ballet is closed.
task open_link {
  notation = router.query("ballet") else return
  if Performance.read(notation) is some(performance) and not performance.moves.is_empty() {
    // It waits to be started, since the browser would allow no music before a click.
    ballet.open(performance, starts: false)
    await until ballet.show is none
  } else {
    toasts.show("This link's ballet can't be read. It may have been cut short.", kind: :error)
  }

  router.replace("?")
}
