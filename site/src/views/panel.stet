// A dialog with a title and a button that closes it.
import icons { Icon }
import widgets/dialog

pub view Panel(title: Str, on.close, children: view()) {
  // Keys that are pressed in a dialog never reach the page, so its shortcuts are off meanwhile.
  <dialog.Dialog class="panel" aria-label={title} on.close={on.close()}>
    <div class="heading">
      <h2>{title}</h2>
      <button class="ghost icon" aria-label="Close" on.click={on.close()}>
        <Icon name={icons.x}/>
      </button>
    </div>
    <div>children()</div>
  </dialog.Dialog>
}
