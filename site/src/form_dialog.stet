// The frame for a form in a dialog. The form itself stays with its caller, since Stet wants a
// form's draft to be a var of the view that draws it.
import widgets/dialog

// A screen reader announces it by its title, unless it's given a `label`.
pub view FormDialog(title: Str, label: Str? = none, on.close, children: view()) {
  <dialog.Dialog aria-label={label else title} on.close={on.close()}>
    <h2>{title}</h2>
    children()
  </dialog.Dialog>
}

// Goes last inside the form, so that neither button can be pressed while that's being sent.
pub view FormButtons(accept: Str = "Save", decline: Str = "Cancel", on.close) {
  <footer>
    <button type="button" on.click={on.close()}>{decline}</button>
    <button class="primary">{accept}</button>
  </footer>
}
