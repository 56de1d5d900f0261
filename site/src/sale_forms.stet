// How an auctioneer starts a sale, changes it, finishes it or removes it.
import calls { Seen }
import editing { Draft }
import icons { Icon }
import locale
import router
import widgets/dialog
import widgets/menus
import ../../share/measures { Unit }
import ../../src/leftovers
import ../../src/sales { Sale }
import ./calendar { calendar }
import ./form_dialog { FormButtons, FormDialog }
import ./layout { Field }
import ./wording

pub view NewSaleDialog(usual_unit: Unit, on.close) {
  var today = locale.local_date(Clock.now())

  <FormDialog title="New sale" on.close={on.close()}>
    // allow(unchecked-edit): The form only adds a sale, and suggests today and the last unit used.
    <form
      on.submit={
        id = await Server.sales.add(form)
        router.push("/sales/{id}")
      }
    >
      <Field label="Name" name="title" placeholder="Such as Monday store sale" required autofocus/>
      <Field label="Day" name="day" type="date" value={@today} required/>
      <label>
        "The scale reads in"
        <select name="unit" value={usual_unit}>
          for unit in Unit.all key unit { <option value={unit}>{unit.label}</option> }
        </select>
      </label>
      <FormButtons accept="Start the sale" on.close={on.close()}/>
    </form>
  </FormDialog>
}

pub view FinishButton(sale: Sale, has_leftovers: Bool) {
  live dates = calendar()
  live has_day_come = @dates.today is some(today) and sale.details.day <= today

  action finish() {
    skip if running

    left = await Server.leftovers.list(sale.id)
    waiting = left.count(it => it.is_waiting)
    counts = wording.leftovers(left.size - waiting, waiting)
    if await dialog.confirm(
      "Finish this sale: {sale.details.title}, {locale.date(sale.details.day, :long)}?",
      detail: "{counts} Finishing withdraws every leftover lot. This can't be undone.",
      accept: "Withdraw and finish",
      is_destructive: true,
    ) {
      // allow(unchecked-edit): These are the lots that the question counted, which no refresh changes.
      await Server.leftovers.withdraw(sale.id, Seen.of(left))
    }
  }

  // If it went while its question was showing, so would the question, with no word of why.
  if (has_leftovers and @has_day_come) or finish.running {
    <button on.click={finish()}><Icon name={icons.flag}/>"Finish sale"</button>
  }
}

pub view SaleMenu(sale: Sale) {
  live decision = calls.deciding_on(sale)
  var is_editing = false

  action remove() {
    skip if running

    if await dialog.confirm("Remove this sale?", accept: "Remove", is_destructive: true) {
      await Server.sales.remove(@decision.seen)
      router.replace("/")
    }
  }

  <menus.Menu class="icon" aria-label="More for this sale">
    view label() { <Icon name={icons.ellipsis}/> }
    <menus.MenuItem on.click={@is_editing = true}>"Change name or day"</menus.MenuItem>
    <menus.MenuItem on.click={remove()}>"Remove sale"</menus.MenuItem>
  </menus.Menu>
  if @is_editing { <SaleEditor sale={sale} on.close={@is_editing = false}/> }
}

view SaleEditor(sale: Sale, on.close) {
  var draft = Draft.of(sale.details)

  <FormDialog title="Edit this sale" on.close={on.close()}>
    <form
      edits={edit @draft}
      key={sale.id}
      on.submit={
        await Server.sales.update(sale.id, form)
        on.close()
      }
    >
      <Field label="Name" value={edit @draft.title} required/>
      <Field label="Day" type="date" value={edit @draft.day} required/>
      <FormButtons on.close={on.close()}/>
    </form>
  </FormDialog>
}
