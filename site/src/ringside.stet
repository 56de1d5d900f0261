// A lot as a trainee sees it: a field for their estimate, and then how it turned out.
import calls
import editing { Draft }
import icons { Icon }
import ../../share/measures { Unit }
import ../../src/board { Line }
import ../../src/estimates
import ./lot_parts { LotName, ReadingFigure, StageBadge, WeightBox }
import ./wording

pub view RingsideRow(line: Line, unit: Unit) {
  <li tabindex="-1">
    <LotName listing={line.entry.listing}/>
    <StageBadge stage={line.entry.stage}/>
    <div class="lot-action">
      if line.entry.stage is :open {
        <EstimateForm line={line} unit={unit}/>
      } else {
        <Outcome line={line} unit={unit}/>
      }
    </div>
  </li>
}

view EstimateForm(line: Line, unit: Unit) {
  live listing = line.entry.listing
  live decision = calls.deciding_on(@listing)
  var draft = Draft.of(line.my_estimate)

  live is_saved = line.my_estimate is not none and @draft.value() == line.my_estimate

  <form
    class="weight-form"
    edits={edit @draft}
    key={@listing.id}
    on.submit={await Server.estimates.save(@decision.seen, form)}
  >
    <WeightBox unit={unit}>
      <input
        aria-label="Estimate for lot {@listing.number}"
        placeholder="Estimate"
        inputmode="decimal"
        autocomplete="off"
        value={edit @draft}
      />
    </WeightBox>
    <button
      class={if @is_saved { "ghost saved" } else { "primary" }}
      aria-label="Save lot {@listing.number}"
    >
      if @is_saved {
        <Icon name={icons.check}/>
        "Saved"
      } else {
        "Save"
      }
    </button>
    <span class="sr-only" role="status">
      if @is_saved { "Lot {@listing.number} is saved." }
    </span>
  </form>
}

view Outcome(line: Line, unit: Unit) {
  <p class="figure estimate">
    <small>"You said"</small>
    if line.my_estimate is some(weight) {
      <strong>{wording.weight(weight, unit)}</strong>
    } else {
      <span class="muted">"nothing"</span>
    }
  </p>
  if line.entry.stage is :weighed(reading) { <ReadingFigure reading={reading} unit={unit}/> }
}
