import icons { Icon }
import widgets/dialog
import ../screen

// The frame that all of the page's dialogs share.
pub view Sheet(title: Str, children: view(), is_wide: Bool = false) {
  <dialog.Dialog
    aria-label={title}
    class={if is_wide { "paper wide" } else { "paper" }}
    on.close={screen.close()}
  >
    <div class="heading">
      <h2 tabindex="-1" autofocus>{title}</h2>
      <button class="ghost icon" aria-label="Close" on.click={screen.close()}>
        <Icon name={icons.x}/>
      </button>
    </div>
    children()
  </dialog.Dialog>
}
