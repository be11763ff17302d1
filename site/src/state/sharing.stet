// Sends a line to a friend as a link, and opens one that has been sent.
import browser
import router
import widgets/dialog
import widgets/toasts
import ../rules/link
import ./desk

pub action copy_link() {
  skip if running

  here = window.location
  if await Clipboard.write("{here.origin}{here.pathname}?line={link.encode(desk.current)}") {
    toasts.show("A link to this line has been copied.", kind: :success)
  } else {
    toasts.show("This browser wouldn't copy the link.", kind: :error)
  }
}

task open_link {
  text = router.query("line") else return

  // Otherwise a reload would offer the linked line again, in place of any changes to it.
  router.replace("?")
  sent = link.decode(text) else {
    toasts.show("That link is damaged, so its line can't be shown.", kind: :error)
    return
  }

  desk.open(sent.mountain)
  if desk.current.is_blank() or desk.current == sent or await agrees_to_replace() {
    desk.replace_plan(sent, source: :link)
  }
}

fn agrees_to_replace() -> Bool {
  await dialog.confirm(
    "Open the line in this link?",
    detail: "It will take the place of your own on {desk.mountain.title}.",
    accept: "Open it",
    decline: "Keep mine",
  )
}
