// Where an auctioneer sets up the kinds of animal, and how close counts as close for each.
import calls
import editing { Draft }
import widgets/dialog
import ../../share/figures
import ../../share/measures { usual_margin }
import ../../src/kinds { Kind }
import ./figure_input { MarginInput }
import ./form_dialog { FormButtons, FormDialog }
import ./layout { Field, Shell }
import ./no_kinds { NoKinds }
import ./wording

view KindsScreen() at "/kinds" in Shell {
  live all = await Server.kinds.list()

  <title>"Kinds"</title>
  <hgroup>
    <h1>"Kinds"</h1>
    <p>"Trainees are signed off on each kind separately. You set how close is close enough."</p>
  </hgroup>
  <div class="columns">
    <section class="wide">
      <h2>"What the yard sells"</h2>
      if @all.is_empty() { <NoKinds/> }
      <ul class="list">
        for kind in @all { <KindRow kind={kind}/> }
      </ul>
    </section>
    <section>
      <h2>"Add a kind"</h2>
      <NewKindForm/>
    </section>
  </div>
}

view KindRow(kind: Kind) {
  live name = kind.details.name
  live decision = calls.deciding_on(kind)
  var is_editing = false

  <li>
    <div>
      <strong>{@name}</strong>
      <small>"Close means within {wording.percent(figures.to_margin(kind.details.margin))}"</small>
    </div>
    <button aria-label="Edit {@name}" on.click={@is_editing = true}>"Edit"</button>
    <button
      class="ghost"
      aria-label="Remove {@name}"
      on.click={
        if await dialog.confirm("Remove {@name}?", accept: "Remove", is_destructive: true) {
          await Server.kinds.remove(@decision.seen)
        }
      }
    >
      "Remove"
    </button>
    if @is_editing { <KindEditor kind={kind} on.close={@is_editing = false}/> }
  </li>
}

const suggested_margin = "{figures.of_margin(usual_margin)}"

view NewKindForm() {
  <form
    on.submit={
      await Server.kinds.add(form)
      form.reset()
    }
  >
    <Field label="New kind" name="name" placeholder="Such as Bulls" required autocomplete="off"/>
    <Field label="Within (%)" name="margin" inputmode="decimal" value={suggested_margin} required/>
    <footer><button>"Add kind"</button></footer>
  </form>
}

view KindEditor(kind: Kind, on.close) {
  var draft = Draft.of(kind.details)

  <FormDialog title="Edit {kind.details.name}" label="Edit a kind" on.close={on.close()}>
    <form
      edits={edit @draft}
      key={kind.id}
      on.submit={
        await Server.kinds.update(kind.id, form)
        on.close()
      }
    >
      <Field label="Name" value={edit @draft.name} required/>
      <div>
        <label>
          "Close means within (%)"
          <MarginInput figure={edit @draft.margin} required/>
        </label>
      </div>
      <p class="muted">
        "Past estimates are scored by this percentage too, but changing it doesn't give or take away a sign-off."
      </p>
      <FormButtons on.close={on.close()}/>
    </form>
  </FormDialog>
}
