import icons { Icon }
import widgets/dialog

// A dialog with a title and a button to close it.
pub view Panel(title: Str, children: view(), is_wide: Bool = false, on.close) {
  <dialog.Dialog aria-label={title} class="panel" class.broad={is_wide} on.close={on.close()}>
    <div class="contents">
      <div class="title">
        <h2>{title}</h2>
        <button class="ghost icon" aria-label="Close" on.click={on.close()}>
          <Icon name={icons.x}/>
        </button>
      </div>
      children()
    </div>
  </dialog.Dialog>
}
