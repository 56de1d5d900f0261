// The pieces that show a lot in the same way on every screen.
import ../../src/lots { Listing }

// A lot's number, on an ear tag.
pub view LotTag(number: Int) {
  <span class="ear-tag"><span class="sr-only">"Lot "</span>"{number}"</span>
}

pub view LotName(listing: Listing) {
  <LotTag number={listing.number}/>
  <div class="lot-name">
    <strong>{listing.kind}</strong>
    if not listing.note.is_blank() { <small>{listing.note}</small> }
  </div>
}
