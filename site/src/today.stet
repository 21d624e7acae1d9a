// Today's date on this device, which moves on while a screen is left open.
import locale
import time { Date }

pub helper current_day() {
  pub var date = read_clock()

  // Every time zone has its midnight on a quarter of an hour.
  task follow_clock {
    loop {
      await sleep(15m - Duration.from_ms(Clock.now().ms().floor_mod(15m.ms())))
      @date = read_clock()
    }
  }

  // A timer stands still while the device sleeps, so this looks again before anything can be saved.
  task follow_person {
    loop {
      await Window.wait_for(["visibilitychange", "focus", "pointerdown", "keydown"])
      @date = read_clock()
    }
  }
}

fn read_clock() -> Date { locale.local_date(Clock.now()) else time.date(Clock.now()) }
