// A lot as a trainee sees it: a field for their estimate, and then how it turned out.
import calls
import editing { Draft }
import icons { Icon }
import ../../share/measures { Unit }
import ../../src/board { Line }
import ../../src/estimates
import ./lot_parts { LotName, MarkBadge, ReadingFigure, StageBadge, WeightBox }
import ./wording

// How the trainee's day is going.
pub view Tally(lines: [Line]) {
  to_do = lines.count(line => line.entry.stage is :open and line.my_estimate is none)
  marks = lines.filter_map(line => line.my_mark)

  <dl class="stats tally">
    <div><dt>"Still to estimate"</dt><dd>"{to_do}"</dd></div>
    <div><dt>"Estimated"</dt><dd>"{lines.count(line => line.my_estimate is not none)}"</dd></div>
    <div><dt>"Close so far"</dt><dd>"{marks.count(it => it.is_close)} of {marks.size}"</dd></div>
  </dl>
}

pub view RingsideRow(line: Line, unit: Unit) {
  <li tabindex="-1">
    <LotName listing={line.entry.listing}/>
    <StageBadge stage={line.entry.stage}/>
    <div class="lot-action">
      if line.entry.stage is :open {
        <EstimateForm line={line} unit={unit}/>
      } else {
        <Outcome line={line} unit={unit}/>
      }
    </div>
  </li>
}

view EstimateForm(line: Line, unit: Unit) {
  live listing = line.entry.listing
  live decision = calls.deciding_on(@listing)
  var draft = Draft.of(line.my_estimate)

  live is_saved = line.my_estimate is not none and @draft.value() == line.my_estimate

  <form
    class="weight-form"
    edits={edit @draft}
    key={@listing.id}
    on.submit={await Server.estimates.save(@decision.seen, form)}
  >
    <WeightBox unit={unit}>
      <input
        aria-label="Estimate for lot {@listing.number}"
        placeholder="Estimate"
        inputmode="decimal"
        autocomplete="off"
        value={edit @draft}
      />
    </WeightBox>
    <button
      class={if @is_saved { "ghost saved" } else { "primary" }}
      aria-label="Save lot {@listing.number}"
    >
      if @is_saved {
        <Icon name={icons.check}/>
        "Saved"
      } else {
        "Save"
      }
    </button>
    <span class="sr-only" role="status">
      if @is_saved { "Lot {@listing.number} is saved." }
    </span>
  </form>
}

view Outcome(line: Line, unit: Unit) {
  <p class="figure estimate">
    <small>"You said"</small>
    if line.my_estimate is some(weight) {
      <strong>{wording.weight(weight, unit)}</strong>
    } else {
      <span class="muted">"nothing"</span>
    }
  </p>
  if line.entry.stage is :weighed(reading) { <ReadingFigure reading={reading} unit={unit}/> }
  if line.my_mark is some(mark) { <MarkBadge mark={mark}/> }
}
