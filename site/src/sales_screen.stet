// The first screen, which lists the sale days.
import ./layout { Shell }

view SalesScreen() at "/" in Shell {
  <h1>"Sales"</h1>
  <p class="empty">"There are no sales yet."</p>
}
