// The button that copies a shelf's link, or shows it if the browser won't copy.
import icons { Icon }
import ../links { Copier }
import ./panel { Panel }

// It says "Copied" itself, since a toast would cover the buttons beside it.
pub view CopyLink(shelf_code: Str, name: Str, ...button) {
  var refused: Text? = none

  action say_copied() {
    restart if running

    await sleep(2s)
  }

  fn copy_link() {
    // This stores nothing, so it can't change any stars or round.
    claim never uses Storage

    link = links.link_to(shelf_code, name)
    if await Copier.write(link) is :copied { say_copied() } else { @refused = link }
  }

  <button aria-label="Copy link" on.click={await copy_link()} ...>
    if say_copied.running {
      <Icon name={icons.check}/>"Copied"
    } else {
      <Icon name={icons.link}/>"Copy link"
    }
  </button>
  <span class="sr-only" aria-live="polite">
    if say_copied.running { "The link is copied." }
  </span>
  if @refused is some(link) {
    <Panel title="Your link" on.close={@refused = none}>
      <label>
        "This browser wouldn't copy the link, so here it is to copy by hand."
        <textarea id="link" readonly autofocus value={link}></textarea>
      </label>
    </Panel>
  }
}
