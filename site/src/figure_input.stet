// The field for a draft of one of share/figures.stet's types.
import editing { Draft }
import ../../share/figures { Figure, PlainNumber }

// `shown` is what the person typed, and `plain` is the same as a program would write it.
pub data Entry { shown: Text, plain: Text }

// Stet reads "1,240" or "42,5" in the person's own language only for a plain Decimal. So the input
// is tied to one of those, which is kept in step with `text`, the text of the form's own draft.
// An entry reaches that draft just after its event, so await `next_draw()` before sending the form.
pub view FigureInput(text: Str, on.enter: Entry, ...input) {
  var typed = Draft<PlainNumber>.blank().preset((edit it) => editing.enter(edit it, text))

  task follow_the_form {
    restart on text

    if text != @typed.text() { editing.enter(edit @typed, text) }
  }

  // If on.input did this, Stet would only quote the typing after a reload, and not put it back.
  task pass_on {
    restart on @typed

    if text == @typed.text() { return }
    shown = Text(@typed.text())
    unread = if shown.is_blank() { "" } else { "not a number" }
    on.enter(Entry {
      shown,
      plain: @typed.value().map(it => "{Figure.units(it.units)}") else unread,
    })
  }

  <input inputmode="decimal" value={edit @typed} .../>
}
