// The first screen, which lists the sale days.
import icons { Icon }
import locale
import time
import extra/data_table
import ../../src/account
import ../../src/sales { Summary }
import ./calendar { calendar }
import ./layout { Shell }
import ./page_buttons { PageButtons }
import ./sale_forms { NewSaleDialog }

view SalesScreen() at "/" in Shell {
  live all = await Server.sales.list()
  live is_auctioneer = await Server.account.is_auctioneer()
  live dates = calendar()
  live today = @dates.today
  var is_adding = false

  // A sale whose day has passed stays in view until all of its lots have been dealt with.
  fn is_current(summary: Summary) -> Bool {
    summary.open + summary.closed > 0 or (@today is some(day) and summary.sale.details.day >= day)
  }

  live current = @all.filter(it => is_current(it)).reversed()
  live earlier = @all.filter(it => not is_current(it))

  <header>
    <h1>"Sales"</h1>
    if @is_auctioneer {
      <button class="primary" on.click={@is_adding = true}>
        <Icon name={icons.plus}/>
        "New sale"
      </button>
    }
  </header>
  if @is_adding {
    <NewSaleDialog usual_unit={@all.first()?.sale.unit else :kg} on.close={@is_adding = false}/>
  }

  if @current.is_empty() {
    <p class="empty">
      if @is_auctioneer {
        "No sale is coming up. Start one, and list its lots for your trainees."
      } else {
        "No sale is coming up. The next will appear here when an auctioneer lists it."
      }
    </p>
  } else {
    <div class="stack">
      for summary in @current key summary.sale.id {
        <SaleCard summary={summary} today={@today}/>
      }
    </div>
  }
  if not @earlier.is_empty() { <EarlierSales earlier={@earlier}/> }
}

view SaleCard(summary: Summary, today: time.Date?) {
  details = summary.sale.details

  <article class="card sale-card">
    <hgroup>
      <h2><a class="covers-card" href="/sales/{summary.sale.id}">{details.title}</a></h2>
      <p>
        if details.day == today { "Today" } else { "{locale.date(details.day, :full)}" }
      </p>
      if today is some(day) and details.day < day {
        <p class="warning">"The day has passed, but some lots aren't finished."</p>
      }
    </hgroup>
    <div class="row">
      if summary.open > 0 { <span class="badge success">"{summary.open} open"</span> }
      if summary.closed > 0 {
        <span class="badge warning">"{summary.closed} at the scale"</span>
      }
      if summary.weighed > 0 { <span class="badge">"{summary.weighed} weighed"</span> }
    </div>
    <span class="go" aria-hidden="true">"Go to the lots" <Icon name={icons.arrow_right}/></span>
  </article>
}

view EarlierSales(earlier: List<Summary>) {
  live columns = [
    data_table.column("sale.details.title", "Sale"),
    data_table.column("sale.details.day", "Day"),
    data_table.column("weighed", "Lots weighed"),
  ]
  live table = data_table.table(earlier, summary => summary.sale.id, @columns)

  <section>
    <h2>"Earlier sales"</h2>
    <data_table.Table table={@table} label="Earlier sales">
      view cell(summary, field) {
        sale = summary.sale
        match field {
          "sale.details.title" => <a class="row-link" href="/sales/{sale.id}">
            {sale.details.title}
          </a>
          "sale.details.day" => "{locale.date(sale.details.day)}"
          else => "{summary.weighed}"
        }
      }
    </data_table.Table>
    <PageButtons table={@table}/>
  </section>
}
