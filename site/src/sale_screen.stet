// One sale day.
import locale
import ../../src/account
import ../../src/sales
import ./layout { Shell }
import ./sale_forms { SaleMenu }

view SaleScreen(id: Text) at "/sales/{id}" in Shell {
  live sale = await Server.sales.one(id)
  live is_auctioneer = await Server.account.is_auctioneer()

  <title>{@sale.details.title}</title>
  <header>
    <hgroup>
      <h1>{@sale.details.title}</h1>
      <p>"{locale.date(@sale.details.day, :full)} · Weights in {@sale.unit.name}"</p>
    </hgroup>
    if @is_auctioneer { <SaleMenu sale={@sale}/> }
  </header>
}
