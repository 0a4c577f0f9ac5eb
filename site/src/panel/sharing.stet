// The button that copies a link to the plan, and what's shown if the browser won't copy it.
import browser
import icons { Icon }
import widgets/dialog
import widgets/toasts
import ../address
import ../session

// This stands in front of the clipboard, so that a test can be a browser that refuses.
pub port Copier {
  put(text: Str) within forever -> copied | refused
}

pub data BrowserCopier {}

pub BrowserCopier is Copier {
  fn put(self, text: Str) -> Copier.put {
    if await Clipboard.write(text) { :copied } else { :refused }
  }
}

var refused_link: Text? = none

// The news is a toast, since the prompt may be showing a hint, and the results have no prompt.
action copy_link() {
  restart if running

  link = address.link_to(session.id, session.plan)
  if await Copier.put(link) is :copied {
    toasts.show("Link copied.", kind: :success)
  } else {
    @refused_link = link
  }
}

pub view CopyLink() {
  <button disabled={not session.plan.has_moves_after(0)} on.click={copy_link()}>
    <Icon name={icons.link}/>"Copy link"
  </button>
}

// The keys can copy what's selected, but can't select plain text.
fn keep_selected(element: HTMLElement) {
  document.get_selection()?.select_all_children(element)
  element.on_focus(_ => document.get_selection()?.select_all_children(element))
}

// This is drawn apart from the button, so that it stays if a running day ends behind it.
pub view RefusedLink() {
  link = @refused_link else return

  <dialog.Dialog aria-label="Your link" on.close={@refused_link = none}>
    <h2>"Your link"</h2>
    <p>"This browser wouldn't copy it, but you can copy it from here."</p>
    <p class="address" tabindex="0" autofocus on.mount={keep_selected(element)}>{link}</p>
    <footer>
      <button class="primary" on.click={@refused_link = none}>"Back to the nest"</button>
    </footer>
  </dialog.Dialog>
}
