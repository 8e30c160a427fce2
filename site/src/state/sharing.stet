// Gives a party away as a link or a sheet, and opens a link that has been sent.
import browser
import router
import widgets/toasts
import ../link
import ../sheet/copying
import ./editing
import ./replacing
import ./saving

fn page_address() -> Text { "{window.origin}{router.url.cut('#').0}" }

pub action copy_link() {
  skip if running

  party = editing.settled_party()
  if await Clipboard.write("{page_address()}#{link.write(party)}") {
    toasts.show("Link copied. It holds every guest's name and tastes.", kind: :success)
  } else {
    toasts.show("This browser wouldn't copy the link.", kind: :error)
  }
}

pub action copy_sheet() {
  skip if running

  party = editing.settled_party()
  if await Clipboard.write(copying.write(party)) {
    toasts.show("Sheet copied. Paste it into a spreadsheet.", kind: :success)
  } else {
    toasts.show("This browser wouldn't copy the sheet.", kind: :error)
  }
}

task open_link {
  restart on router.fragment()

  fragment = router.fragment()
  if not fragment.starts_with(link.prefix) { return }
  if link.read(fragment) is some(party) {
    had_notice = saving.has_notice
    replacing.offer(party)

    // The link has taken the notice away before it could be seen.
    if had_notice and not saving.has_notice {
      toasts.show("Your saved potluck couldn't be read.", kind: :warning, duration: 0s)
    }
  } else {
    toasts.show("That link is damaged. It may have been cut short.", kind: :error)
  }

  // Otherwise a reload would offer the same party again, in place of any changes to it.
  router.replace("#")
}
