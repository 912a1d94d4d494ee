// The button that copies a link to this sky.
import browser
import icons { Icon }
import widgets/dialog
import ./sharing

// A test can't make the browser's own clipboard refuse, so it's behind this.
pub port Copier {
  write(text: Str) within forever -> copied | refused
}

pub data BrowserCopier {}

pub BrowserCopier is Copier {
  fn write(self, text: Str) -> Copier.write {
    if await Clipboard.write(text) { :copied } else { :refused }
  }
}

// The page shows a link that the browser wouldn't copy.
var refused: Text? = none
var is_copied = false

action copy_link() {
  restart if running

  address = "{window.origin}{window.location.pathname}#{sharing.this_sky().fragment()}"
  @is_copied = false
  if await Copier.write(address) is :copied {
    @is_copied = true
    await sleep(3s)
    @is_copied = false
  } else {
    @refused = address
  }
}

pub view CopyLink() {
  <div class="copier">
    <p role="status">
      if @is_copied { <span class="copied">"Link copied"</span> }
    </p>
    <button class="glass" aria-label="Copy link" on.click={copy_link()}>
      <Icon name={if @is_copied { icons.check } else { icons.link }}/>
      <span class="wide-only">"Copy link"</span>
    </button>
  </div>
}

pub view RefusedLink() {
  if @refused is some(address) {
    <dialog.Dialog class="refusal" aria-label="Link to this sky" on.close={@refused = none}>
      <label>
        "Your browser wouldn't copy the link, so copy it from here."
        <input id="link" readonly autofocus value={address} on.focus={select_link()}/>
      </label>
      <button on.click={@refused = none}>"Done"</button>
    </dialog.Dialog>
  }
}

fn select_link() {
  field: HTMLInputElement = document.element("input#link")
  field.select()
}
