import icons { Icon }
import widgets/dialog

// A dialog with a title and a button that closes it.
pub view Panel(title: Str, is_wide: Bool = false, on.close, children: view()) {
  <dialog.Dialog class="panel" class.roomy={is_wide} aria-label={title} on.close={on.close()}>
    <div class="title">
      <h2>{title}</h2>
      <button class="ghost icon" aria-label="Close" on.click={on.close()}>
        <Icon name={icons.x}/>
      </button>
    </div>
    children()
  </dialog.Dialog>
}
