// The first screen, which lists the sale days.
import icons { Icon }
import locale
import extra/data_table
import ../../src/account
import ../../src/sales { Sale }
import ./layout { Shell }
import ./sale_forms { NewSaleDialog }

view SalesScreen() at "/" in Shell {
  live all = await Server.sales.list()
  live is_auctioneer = await Server.account.is_auctioneer()
  var today = locale.local_date(Clock.now())
  var is_adding = false

  fn is_current(sale: Sale) -> Bool { @today is some(day) and sale.details.day >= day }

  live current = @all.filter(sale => is_current(sale)).reversed()
  live earlier = @all.filter(sale => not is_current(sale))

  <header>
    <h1>"Sales"</h1>
    if @is_auctioneer {
      <button class="primary" on.click={@is_adding = true}>
        <Icon name={icons.plus}/>
        "New sale"
      </button>
    }
  </header>
  if @is_adding {
    <NewSaleDialog usual_unit={@all.first()?.unit else :kg} on.close={@is_adding = false}/>
  }

  if @current.is_empty() {
    <p class="empty">
      if @is_auctioneer {
        "No sale is coming up. Start one, and list its lots for your trainees."
      } else {
        "No sale is coming up. The next will appear here when an auctioneer lists it."
      }
    </p>
  } else {
    <div class="cards">
      for sale in @current {
        <SaleCard sale={sale} is_today={sale.details.day == @today}/>
      }
    </div>
  }
  if not @earlier.is_empty() { <EarlierSales earlier={@earlier}/> }
}

view SaleCard(sale: Sale, is_today: Bool) {
  <article class="card stack sale-card">
    <hgroup>
      <h2><a class="covers-card" href="/sales/{sale.id}">{sale.details.title}</a></h2>
      <p>
        if is_today { "Today" } else { {locale.date(sale.details.day, :full)} }
      </p>
    </hgroup>
  </article>
}

view EarlierSales(earlier: List<Sale>) {
  live columns = [
    data_table.column("details.title", "Sale"),
    data_table.column("details.day", "Day"),
  ]
  live table = data_table.table(earlier, sale => sale.id, @columns)

  <section>
    <h2>"Earlier sales"</h2>
    <data_table.Table table={@table} label="Earlier sales">
      view cell(sale, field) {
        match field {
          "details.title" => <a class="row-link" href="/sales/{sale.id}">{sale.details.title}</a>
          else => "{@table.cell_text(sale, field)}"
        }
      }
    </data_table.Table>
    if @table.page_count > 1 { <data_table.Footer table={@table}/> }
  </section>
}
