// A link that carries a whole ballet.
import browser
import router
import widgets/toasts
import ./ballet
import ./performance { Performance }

pub action copy_link() {
  skip if running

  show = ballet.show else return
  link = "{window.origin}{window.location.pathname}?ballet={show.notation()}"
  if await Clipboard.write(link) {
    toasts.show("Copied a link to this ballet.", kind: :success)
  } else {
    toasts.show("This browser wouldn't copy the link. It is {link}", duration: 0s)
  }
}

// The visitor's own match is left as it was, and is there when the ballet is closed.
task open_link {
  notation = router.query("ballet") else return
  if Performance.read(notation) is some(performance) and not performance.moves.is_empty() {
    // It waits to be started, since the browser would allow no music before a click.
    ballet.open(performance, starts: false)
    await until ballet.show is none
  } else {
    toasts.show("This link's ballet can't be read. It may have been cut short.", kind: :error)
  }

  router.replace("?")
}
