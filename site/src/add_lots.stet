// The form that lists a run of lots. It stays open, since a catalog is typed in one sitting.
import ../../src/kinds
import ../../src/lots { Run }
import ./form_dialog { FormButtons, FormDialog }
import ./layout { Field }
import ./no_kinds { NoKinds }

pub view AddLotsDialog(sale_id: Str, next_number: Int, on.close) {
  live all_kinds = Server.kinds.list()

  <FormDialog title="Add lots" on.close={on.close()}>
    if @all_kinds is some(choices) {
      if choices.is_empty() {
        <NoKinds/>
      } else {
        <RunForm
          sale_id={sale_id}
          next_number={next_number}
          choices={choices}
          on.close={on.close()}
        />
      }
    }
  </FormDialog>
}

view RunForm(sale_id: Str, next_number: Int, choices: [kinds.Kind], on.close) {
  var added = ""

  fn add(run: Run) {
    @added = ""
    await Server.lots.add(sale_id, run)
    last = run.first + run.count - 1
    @added = if run.count == 1 { "Added lot {last}." } else { "Added lots {run.first} to {last}." }
  }

  // allow(unchecked-edit): The form only adds lots, and suggests the next number.
  <form
    on.submit={
      await add(form)
      form.reset()
    }
  >
    <label>
      "Kind"
      <select name="kind_id" required autofocus>
        <option value="">"Choose a kind"</option>
        for kind in choices { <option value={kind.id}>{kind.details.name}</option> }
      </select>
    </label>
    <div class="pair">
      <Field
        label="First lot number"
        name="first"
        inputmode="numeric"
        value={next_number}
        required
      />
      <Field label="How many lots" name="count" inputmode="numeric" value="1" required/>
    </div>
    <Field label="Head in each lot" name="head" inputmode="numeric" value="1"/>
    <Field label="Description (optional)" name="note" placeholder="Such as Angus cross, pen 4"/>
    <p role="status" class="added success">{@added}</p>
    <FormButtons accept="Add to the sale" decline="Done" on.close={on.close()}/>
  </form>
}
