// A sale's lots, a stretch at a time, since a browser can't hold a form for each of thousands.
import calls
import form_state
import icons { Icon }
import ../../src/board { Line }

const most_drawn = 200

// A row gives this id to its form.
pub fn form_id(number: Int) -> HtmlName { "lot-form-{number}" }

// The positions of the lots to draw, among `numbers`, which are in order. A stretch begins at a
// lot's number and not at a position, so no other lot drops out of it when one leaves the list.
fn stretch(numbers: [Int], from_lot: Int, most: Size = most_drawn) -> (Size, Size) {
  start = numbers.partition_point(number => number < from_lot)
  if numbers.size <= most or start == numbers.size {
    return (max(0, numbers.size - most), numbers.size)
  }

  (start, min(start + most, numbers.size))
}

pub view LotList(lines: [Line], edit from_lot: Int, row: view(Line)) {
  live numbers: List<Int> = lines.map(line => line.entry.listing.number)
  live span = stretch(@numbers, @from_lot)

  // A lot that has unsaved typing stays, even outside the stretch, or the typing would go with it.
  live drawn = lines.filter(line => {
    number = line.entry.listing.number
    @numbers[@span.0] <= number <= @numbers[@span.1 - 1] or form_state.is_dirty(form_id(number))
  })

  fn go_to(number: Int) {
    if not @numbers.has(number) {
      fail calls.invalid("There's no lot {number} in this list.", field: "number")
    }

    @from_lot = number
    Window.scroll_into_view("lot-finder")
  }

  (start, end) = @span

  if lines.size > most_drawn {
    <div id="lot-finder" class="row">
      <p role="status">"Lots {@numbers[start]} to {@numbers[end - 1]}"</p>
      <button
        aria-label="Earlier lots"
        disabled={start == 0}
        on.click={go_to(@numbers[max(0, start - most_drawn)])}
      >
        <Icon name={icons.chevron_left}/>
      </button>
      <button aria-label="Later lots" disabled={end == lines.size} on.click={go_to(@numbers[end])}>
        <Icon name={icons.chevron_right}/>
      </button>
      <form
        class="end"
        on.submit={
          go_to(form)
          form.reset()
        }
      >
        <input
          name="number"
          aria-label="Go to lot"
          placeholder="Go to lot"
          inputmode="numeric"
          autocomplete="off"
          required
        />
        <button>"Go"</button>
      </form>
    </div>
  }
  <ul class="list lots">
    for line in @drawn key line.entry.listing.id { row(line) }
  </ul>
  if end < lines.size {
    <button class="more-lots" on.click={go_to(@numbers[end])}>
      "Go on to lot {@numbers[end]}"
    </button>
  }
}
