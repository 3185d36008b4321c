import icons { Icon }
import widgets/dialog
import ../screen

// The frame that all of the page's dialogs share. News opens by itself, so it ignores a click
// outside, which was probably meant to end another month.
pub view Sheet(title: Str, children: view(), is_wide: Bool = false, is_news: Bool = false) {
  if is_news {
    <dialog.AlertDialog
      aria-label={title}
      class="paper"
      class.broad={is_wide}
      on.close={screen.close()}
    >
      <Heading title={title}/>
      children()
    </dialog.AlertDialog>
  } else {
    <dialog.Dialog aria-label={title} class="paper" class.broad={is_wide} on.close={screen.close()}>
      <Heading title={title}/>
      children()
    </dialog.Dialog>
  }
}

view Heading(title: Str) {
  <div class="heading">
    <h2 tabindex="-1" autofocus>{title}</h2>
    <button class="ghost icon" aria-label="Close" on.click={screen.close()}>
      <Icon name={icons.x}/>
    </button>
  </div>
}
