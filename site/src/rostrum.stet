// A lot as an auctioneer works it: one button to close it, and then one field for its reading.
import calls
import icons { Icon }
import widgets/dialog
import ../../share/measures { Unit, Weight }
import ../../src/board { Line }
import ../../src/scale
import ./lot_list { form_id }
import ./lot_parts { AverageSoFar, LotName, ReadingFigure, StageBadge, WeightBox }
import ./wording

pub view RostrumRow(line: Line, unit: Unit) {
  live entry = line.entry
  live number = @entry.listing.number
  live head = @entry.listing.head
  live estimates_in = line.estimate_count.with_noun("estimate", "estimates")
  live decision = calls.deciding_on(@entry)
  var typed: Weight? = none

  fn close() {
    detail = "It has {@estimates_in}. No more will be taken, and it can't be opened again."
    if await dialog.confirm("Close lot {@number}?", detail: detail, accept: "Close the lot") {
      await Server.scale.close(@decision.seen)
      Window.focus("reading-{@number}")
    }
  }

  <li tabindex="-1">
    <a class="lot-link" href="/lots/{@entry.listing.id}"><LotName listing={@entry.listing}/></a>
    <StageBadge stage={@entry.stage}/>
    <div class="lot-action">
      <a
        class="estimate-count"
        href="/lots/{@entry.listing.id}"
        aria-label="Lot {@number}, {@estimates_in}"
      >
        {@estimates_in}
      </a>
      match @entry.stage {
        :open => {
          <button aria-label="Close lot {@number}" on.click={await close()}>
            <Icon name={icons.gavel}/>
            "Close lot"
          </button>
        }
        :closed => {
          wanted = if @head > 1 { "Total" } else { "Reading" }
          <form
            id={form_id(@number)}
            class="weight-form"
            on.submit={await Server.scale.weigh(@decision.seen, form)}
          >
            <WeightBox unit={wording.in_all(unit.name, @head)}>
              <input
                id="reading-{@number}"
                name="weight"
                aria-label="{wanted} for lot {@number}"
                placeholder={wanted}
                inputmode="decimal"
                autocomplete="off"
                value={edit @typed}
                required
              />
            </WeightBox>
            <button class="primary" aria-label="Record lot {@number}">"Record"</button>
            <AverageSoFar total={@typed} head={@head} unit={unit}/>
          </form>
        }
        :weighed(reading) => <ReadingFigure reading={reading} head={@head} unit={unit}/>
        :withdrawn => {}
      }
    </div>
  </li>
}
