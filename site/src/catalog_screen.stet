// Where an auctioneer pastes the office's catalog, and checks what it would add.
import calls { Seen }
import locale
import router
import extra/data_table
import ../../src/catalog { Mistake, NewLot, Plan, Preview }
import ../../src/kinds
import ../../src/sales
import ./layout { BackLink, Shell }
import ./no_kinds { NoKinds }
import ./page_buttons { PageButtons }

view CatalogScreen(id: Text) at "/sales/{id}/paste" in Shell {
  live sale = await Server.sales.one(id)
  live all_kinds = await Server.kinds.list()
  var previewed_text = ""
  var preview: Preview? = none

  fn check(text: Text) {
    @preview = none
    @preview = await Server.catalog.preview(id, text)
    @previewed_text = text
    Window.focus("verdict")
  }

  // A plan is only for the text that it came from. Mistakes stay in view while they're put right.
  fn forget_plan() {
    if @preview is some(:ready(_)) { @preview = none }
  }

  fn confirm(plan: Plan) {
    // allow(unchecked-edit): The plan is kept in a var, so no refresh can change it.
    await Server.catalog.confirm(id, @previewed_text, Seen.of(plan))
    router.replace("/sales/{id}")
  }

  <title>"Paste the catalog"</title>
  <BackLink href="/sales/{id}" label={@sale.details.title}/>
  <h1>"Paste the catalog"</h1>
  if @all_kinds.is_empty() {
    <NoKinds/>
    return
  }

  <div class="columns catalog">
    <form class="wide" on.submit={await check(form)}>
      <label>
        "Lots to add"
        <textarea
          name="text"
          rows="12"
          spellcheck="false"
          placeholder="7, Lambs, 12, Texel cross"
          aria-describedby="how-to-paste"
          on.input={forget_plan()}
        ></textarea>
      </label>
      <footer><button class.primary={@preview is not some(:ready(_))}>"Preview"</button></footer>
    </form>
    <HowToPaste kind_names={@all_kinds.map(kind => kind.details.name)}/>
  </div>
  if @preview is some(outcome) {
    <section id="preview">
      match outcome {
        :ready(plan) => <PlanSummary plan={plan} on.confirm={await confirm(plan)}/>
        :mistaken(mistakes) => <Mistakes mistakes={mistakes}/>
      }
    </section>
  }
}

view HowToPaste(kind_names: [Text]) {
  <ul id="how-to-paste" class="muted">
    <li>
      "Paste up to 1,000 lots, one to a line: "
      <b>"number, kind, head count, description."</b>
      " The last two may be blank or missing. A lot with no count is 1 head."
    </li>
    <li>"A line with a tab splits at tabs, and any other at commas. Fields are trimmed."</li>
    <li>
      "The description is the rest of the line, with any tabs as spaces. "
      "Quotation marks are ordinary text."
    </li>
    <li>
      "Blank lines are skipped, as are a heading whose first field is “Lot”, "
      "and lots that the sale already has with the same details."
    </li>
    <li>"The kinds are {locale.list(kind_names)}."</li>
  </ul>
}

view Mistakes(mistakes: [Mistake]) {
  <h2 id="verdict" tabindex="-1">"{mistakes.size.with_noun("line", "lines")} to put right"</h2>
  <p>"Nothing has been added."</p>
  <ul class="mistakes">
    for it in mistakes {
      <li><b class="danger">"Line {it.line_number}:"</b>" {it.reason}"</li>
    }
  </ul>
}

view PlanSummary(plan: Plan, on.confirm) {
  added = plan.adding.size.with_noun("lot", "lots")
  head = plan.adding.sum(lot => lot.head).with_commas()

  <header>
    <hgroup>
      <h2 id="verdict" tabindex="-1">"{added} and {head} head will be added"</h2>
      <p>"{plan.skipped.with_noun("lot", "lots")} skipped as already in the sale"</p>
    </hgroup>
    if not plan.adding.is_empty() {
      <button class="primary" on.click={await on.confirm()}>"Add {added}"</button>
    }
  </header>
  <NewLotTable lots={plan.adding}/>
}

view NewLotTable(lots: List<NewLot>) {
  live columns = [
    data_table.column("number", "Lot"),
    data_table.column("kind", "Kind"),
    data_table.column("head", "Head"),
    data_table.column("note", "Description", cell_class: "description"),
  ]
  live table = data_table.table(lots, lot => "{lot.number}", @columns)

  <data_table.Table table={@table} label="New lots" empty="There's nothing new to add.">
    view cell(lot, field) {
      if field == "number" { "{lot.number}" } else { "{@table.cell_text(lot, field)}" }
    }
  </data_table.Table>
  <PageButtons table={@table}/>
}
