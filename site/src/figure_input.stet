// The fields for drafts of share/figures.stet's types. A view can't be generic in a draft, so
// there's one for each type of draft.
import browser
import editing { Draft }
import ../../share/figures { Figure, MarginFigure, PlainNumber, WeightFigure }

pub view EstimateInput(edit figure: Draft<WeightFigure?>, ...FigureInput) {
  <FigureInput
    text={@figure.text()}
    form-part={edit @figure}
    on.type={editing.enter(edit @figure, value.plain, shown: value.shown)}
    ...
  />
}

pub view ReadingInput(edit figure: Draft<WeightFigure>, ...FigureInput) {
  <FigureInput
    text={@figure.text()}
    form-part={edit @figure}
    on.type={editing.enter(edit @figure, value.plain, shown: value.shown)}
    ...
  />
}

pub view MarginInput(edit figure: Draft<MarginFigure>, ...FigureInput) {
  <FigureInput
    text={@figure.text()}
    form-part={edit @figure}
    on.type={editing.enter(edit @figure, value.plain, shown: value.shown)}
    ...
  />
}

// `shown` is what the person typed, and `plain` is the same as a program would write it.
data Typing { shown: Text, plain: Text }

// Stet reads "1,240" or "42,5" in the person's own language only for a plain Decimal. So the input
// is tied to one of those, which is kept in step with `text`, the text of the form's own draft.
view FigureInput(text: Str, on.type: Typing, ...input) {
  var typed = Draft<PlainNumber>.blank().preset((edit it) => editing.enter(edit it, text))

  fn pass_on() {
    if text == @typed.text() { return }
    shown = Text(@typed.text())
    unread = if shown.is_blank() { "" } else { "not a number" }
    plain = @typed.value().map(it => "{Figure.units(it.units)}") else unread
    on.type(Typing { shown, plain })
  }

  task follow_the_form {
    restart on text

    if text != @typed.text() { editing.enter(edit @typed, text) }
  }

  // If on.input did this, Stet would only quote the typing after a reload, and not put it back.
  task follow_the_typing {
    restart on @typed

    pass_on()
  }

  // A form can be sent before that task has had its turn. Capturing puts this ahead of the form's
  // own handler, which then has the latest typing.
  fn pass_on_before_sending(field: HTMLInputElement) {
    field.form?.on_submit(_ => pass_on(), capture: true)
  }

  <input inputmode="decimal" value={edit @typed} on.mount={pass_on_before_sending(element)} .../>
}
