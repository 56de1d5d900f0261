// One sale day, with a line for each of its lots.
import icons { Icon }
import locale
import ../../src/account
import ../../src/board { Line }
import ../../src/progress
import ../../src/sales
import ./add_lots { AddLotsDialog }
import ./layout { Shell }
import ./lot_list { LotList }
import ./ringside { RingsideRow, Tally }
import ./rostrum { RostrumRow }
import ./sale_forms { FinishButton, SaleMenu }

view SaleScreen(
  id: Text,
  edit kind: Text = "",
  edit hide_finished: Bool = false,
  edit from_lot: Int = 1,
) at "/sales/{id}" in Shell {
  live sale = await Server.sales.one(id)
  live lines = await Server.board.lines(id)
  live signed_off_on = await Server.progress.earned_at(id)
  live is_auctioneer = await Server.account.is_auctioneer()
  live has_leftovers = @lines.any(line => line.entry.stage is :open | :closed)
  var is_adding = false

  // The address may name a kind that has since been renamed, or has no lots here any more.
  live chosen_kind = if @lines.any(line => line.entry.listing.kind == @kind) { @kind } else { "" }
  live shown = @lines
    .filter(line => @chosen_kind == "" or line.entry.listing.kind == @chosen_kind)
    .filter(line => not @hide_finished or line.entry.stage is :open | :closed)

  <title>{@sale.details.title}</title>
  <header>
    <hgroup>
      <h1>{@sale.details.title}</h1>
      <p>"{locale.date(@sale.details.day, :full)} · Weights in {@sale.unit.name}"</p>
    </hgroup>
    if @is_auctioneer {
      <button on.click={@is_adding = true}><Icon name={icons.plus}/>"Add lots"</button>
      <a class="button" href="/sales/{id}/paste">
        <Icon name={icons.clipboard_paste}/>"Paste catalog"
      </a>
      <FinishButton sale={@sale} has_leftovers={@has_leftovers}/>
      <SaleMenu sale={@sale}/>
    }
  </header>
  if @is_adding {
    next_number = (@lines.last()?.entry.listing.number else 0) + 1
    <AddLotsDialog sale_id={id} next_number={next_number} on.close={@is_adding = false}/>
  }

  if @lines.is_empty() {
    <p class="empty">"No lots have been listed yet."</p>
  } else {
    if not @is_auctioneer { <Tally lines={@lines} signed_off_on={@signed_off_on}/> }
    <div class="row">
      <KindFilter
        lines={@lines}
        chosen={@chosen_kind}
        on.choose={
          @kind = value
          @from_lot = 1
        }
      />
      <label class="end">
        <input type="checkbox" checked={edit @hide_finished}/>
        "Hide finished lots"
      </label>
    </div>
    if @shown.is_empty() { <p class="empty">"There are no more lots to show."</p> }
    <LotList lines={@shown} from_lot={edit @from_lot}>
      view row(line) {
        if @is_auctioneer {
          <RostrumRow line={line} unit={@sale.unit}/>
        } else {
          <RingsideRow line={line} unit={@sale.unit}/>
        }
      }
    </LotList>
  }
}

// `chosen` is a kind's name, or "" for all of them.
view KindFilter(lines: [Line], chosen: Str, on.choose: Text) {
  live names = Set.of(lines.map(line => line.entry.listing.kind))

  <div class="segmented" role="group" aria-label="Kinds to show">
    <button aria-pressed={chosen == ""} on.click={on.choose("")}>"All"</button>
    for name in @names key name {
      <button aria-pressed={chosen == name} on.click={on.choose(name)}>{name}</button>
    }
  </div>
}
