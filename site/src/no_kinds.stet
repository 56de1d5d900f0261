// What a new yard is shown wherever it would need a kind of animal.
import ../../src/kinds

pub view NoKinds() {
  <div class="empty">
    <p>
      "There are no kinds of animal yet. Start with the usual ones, and change them as you like."
    </p>
    <button class="primary" on.click={await Server.kinds.add_usual()}>
      "Start with cattle and sheep"
    </button>
  </div>
}
