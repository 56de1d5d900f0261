// The pieces that show a lot in the same way on every screen.
import icons { Icon }
import ../../share/measures { Head, Unit, Weight }
import ../../src/lots { Listing }
import ../../src/marking { Mark }
import ../../src/state { Reading, Stage }
import ./wording

// A lot's number, on an ear tag.
pub view LotTag(number: Int) {
  <span class="ear-tag"><span class="sr-only">"Lot "</span>"{number}"</span>
}

pub view LotName(listing: Listing) {
  <div class="lot-title">
    <LotTag number={listing.number}/>
    <div class="lot-name">
      <strong>{wording.with_head(listing.kind, listing.head)}</strong>
      if not listing.note.is_blank() { <small>{listing.note}</small> }
    </div>
  </div>
}

pub view StageBadge(stage: Stage) {
  match stage {
    :open => <span class="stage status success">"Open"</span>
    :closed => <span class="stage status warning">"At the scale"</span>
    :weighed(_) => <span class="stage status">"Weighed"</span>
    :withdrawn => <span class="stage status danger">"Withdrawn"</span>
  }
}

pub view PerHead(weight: Str, head: Head) {
  <strong>
    {weight}
    if head > 1 { " " <small>"a head"</small> }
  </strong>
}

pub view ReadingFigure(reading: Reading, head: Head, unit: Unit) {
  <p class="figure reading" class.pen={head > 1}>
    <small>"Scale"</small>
    <PerHead weight={wording.average(reading.weight, head, unit)} head={head}/>
    if head > 1 { <small>{wording.total(reading.weight, head, unit)}</small> }
    if reading.first_typed is some(first) {
      <small>"was " <del>{wording.weight(first, unit)}</del></small>
    }
    if reading.first_head is some(first) {
      <small class="recount">{wording.recount(first, head)}</small>
    }
  </p>
}

pub view MarkBadge(mark: Mark) {
  <span class="mark badge" class.success={mark.is_close} class.danger={not mark.is_close}>
    <Icon name={if mark.is_close { icons.check } else { icons.x }}/>
    <span class="sr-only">
      if mark.is_close { "Close: " } else { "Missed: " }
    </span>
    {wording.error(mark.error)}
  </span>
}

// Goes around a field for a weight, and shows its unit.
pub view WeightBox(unit: Str, children: view()) {
  <label class="input">children()<span class="muted">{unit}</span></label>
}

// Goes after the field for a pen's total, so that a slip shows before it's saved.
pub view AverageSoFar(total: Weight?, head: Head, unit: Unit) {
  if head == 1 { return }
  <output class="average muted">
    if total is some(typed) {
      "Average of {head}: {wording.average(typed, head, unit)} a head"
    } else {
      "Type the total for all {head} head."
    }
  </output>
}
