// The reader's own date.
import locale
import tab

// A phone or a screen at the ringside may be left open overnight, so this keeps up.
pub helper calendar() {
  pub var today = locale.local_date(Clock.now())

  task follow_the_date {
    run while tab.visible

    loop {
      @today = locale.local_date(Clock.now())
      await sleep(1m)
    }
  }
}
