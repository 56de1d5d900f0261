// How an auctioneer mends a mistake in a lot.
import calls
import editing { Draft }
import router
import widgets/dialog
import ../../share/figures
import ../../share/measures { Head, Unit }
import ../../src/board { Sheet }
import ../../src/kinds
import ../../src/lots { Details }
import ../../src/scale
import ../../src/state { Reading }
import ./figure_input { ReadingInput }
import ./form_dialog { FormButtons, FormDialog }
import ./layout { Field }
import ./lot_parts { AverageSoFar }

type Mending = details | reading

pub view LotTools(sheet: Sheet) {
  live id = sheet.entry.listing.id
  live number = sheet.entry.listing.number
  live decision = calls.deciding_on(sheet.entry)
  var mending: Mending? = none

  fn withdraw() {
    detail =
      "Its estimates won't count, even toward a sign-off that's been made. This can't be undone."
    if await dialog.confirm(
      "Withdraw lot {@number}?",
      detail: detail,
      accept: "Withdraw",
      is_destructive: true,
    ) {
      await Server.scale.withdraw(@decision.seen)
    }
  }

  fn remove() {
    if await dialog.confirm("Remove lot {@number}?", accept: "Remove", is_destructive: true) {
      sale_id = copy sheet.sale.id
      await Server.lots.remove(@decision.seen)
      router.replace("/sales/{sale_id}")
    }
  }

  <div class="row">
    <button on.click={@mending = :details}>"Change kind, count or description"</button>
    if sheet.entry.stage is :weighed(reading) {
      <button on.click={@mending = :reading}>"Correct the reading"</button>
      if @mending == :reading {
        <ReadingEditor
          id={@id}
          reading={reading}
          head={sheet.entry.listing.head}
          unit={sheet.sale.unit}
          on.close={@mending = none}
        />
      }
    }
    if sheet.entry.stage is :open and sheet.attempts.is_empty() {
      <button class="ghost" on.click={await remove()}>"Remove lot"</button>
    } else if sheet.entry.stage is not :withdrawn {
      <button class="ghost" on.click={await withdraw()}>"Withdraw lot"</button>
    }
  </div>
  if @mending == :details {
    <LotEditor id={@id} details={sheet.details} on.close={@mending = none}/>
  }
}

view LotEditor(id: Str, details: Details, on.close) {
  live all_kinds = Server.kinds.list()
  var draft = Draft.of(details)

  <FormDialog title="Edit this lot" on.close={on.close()}>
    <form
      edits={edit @draft}
      key={id}
      on.submit={
        await Server.lots.update(id, form)
        on.close()
      }
    >
      if @all_kinds is some(choices) {
        <label>
          "Kind"
          <select value={edit @draft.kind_id}>
            for kind in choices { <option value={kind.id}>{kind.details.name}</option> }
          </select>
          <small>"Any estimates that it has will count toward this kind."</small>
        </label>
      }
      <Field label="Head count" inputmode="numeric" value={edit @draft.head} required/>
      <Field label="Description" value={edit @draft.note}/>
      <FormButtons on.close={on.close()}/>
    </form>
  </FormDialog>
}

view ReadingEditor(id: Str, reading: Reading, head: Head, unit: Unit, on.close) {
  live decision = calls.deciding_on(head)
  var draft = Draft.of(figures.of_weight(reading.weight))

  <FormDialog title="Correct the reading" on.close={on.close()}>
    <form
      edits={edit @draft}
      key={id}
      on.submit={
        await Server.scale.correct(id, @decision.seen, form)
        on.close()
      }
    >
      wanted = if head > 1 { "Total for all {head} head" } else { "True weight" }
      <div>
        <label>
          "{wanted} ({unit.name})"
          <ReadingInput figure={edit @draft} required/>
        </label>
      </div>
      <AverageSoFar total={@draft.value().map(figures.to_weight)} head={head} unit={unit}/>
      <p class="muted">
        "Its estimates will be marked again, and everyone will see that it was corrected."
      </p>
      <FormButtons on.close={on.close()}/>
    </form>
  </FormDialog>
}
