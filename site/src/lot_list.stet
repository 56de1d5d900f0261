// A sale's lots, a stretch at a time.
import calls
import form_state
import icons { Icon }
import ../../src/board { Line }
import ./stretch { Stretch }

// A row gives this id to its form.
pub fn form_id(number: Int) -> HtmlName { "lot-form-{number}" }

pub view LotList(lines: [Line], edit from_lot: Int, row: view(Line)) {
  live numbers: List<Int> = lines.map(line => line.entry.listing.number)
  live shown = Stretch.among(@numbers, @from_lot)

  // A lot that has unsaved typing stays, even outside the stretch, or the typing would go with it.
  live drawn = lines.filter(line => {
    number = line.entry.listing.number
    @shown?.has(number) == true or form_state.is_dirty(form_id(number))
  })

  fn go_to(number: Int) {
    @from_lot = number
    Window.scroll_into_view("lot-finder")
  }

  if @shown is some(shown) and not shown.is_whole_list() {
    <LotFinder numbers={@numbers} shown={shown} on.go={go_to(value)}/>
  }
  <ul class="list lots">
    for line in @drawn key line.entry.listing.id { row(line) }
  </ul>
  if @shown?.later is some(number) {
    <button class="more-lots" on.click={go_to(number)}>"Go on to lot {number}"</button>
  }
}

// Says which lots are showing, and offers the earlier ones, the later ones and Go to lot.
view LotFinder(numbers: [Int], shown: Stretch, on.go: Int) {
  fn find(number: Int) {
    if not numbers.has(number) {
      fail calls.invalid("There's no lot {number} in this list.", field: "number")
    }

    on.go(number)
  }

  <div id="lot-finder" class="row">
    <p role="status">"Lots {shown.first} to {shown.last}"</p>
    <StepButton
      label="Earlier lots"
      icon={icons.chevron_left}
      to={shown.earlier}
      on.go={on.go(value)}
    />
    <StepButton
      label="Later lots"
      icon={icons.chevron_right}
      to={shown.later}
      on.go={on.go(value)}
    />
    <form
      class="end"
      on.submit={
        find(form)
        form.reset()
      }
    >
      <input
        name="number"
        aria-label="Go to lot"
        placeholder="Go to lot"
        inputmode="numeric"
        autocomplete="off"
        required
      />
      <button>"Go"</button>
    </form>
  </div>
}

view StepButton(label: Str, icon: icons.Drawing, to: Int?, on.go: Int) {
  <button
    aria-label={label}
    disabled={to is none}
    on.click={if to is some(number) { on.go(number) }}
  >
    <Icon name={icon}/>
  </button>
}
