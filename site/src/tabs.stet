// Keeps this tab from undoing what the others have stored.
//
// Each tab reads its own copy of the storage, which hears of the others' writes one at a time, and
// only while the tab is running. So a timer or a press may run on a copy of any age. A lock
// wouldn't help, since a tab that was suspended while it held one would hold up all the rest.
import browser

// One answer from the browser can overtake the news of a write, so a tab waits for several.
const quiet_trips = 3

// A trip that takes this long may have been stalled, with its answer waiting ahead of later news.
const longest_trip = 250ms

data Write { browser_key: Text, text: Text? }

// The browser reports the whole key, such as "stet-account/:unsent/who-bells-the-cat". Stet chooses
// how that begins, since each account has its own storage, so only the area and our key are
// compared.
fn Write.is_to(self, key: Str) -> Bool { @browser_key.ends_with(":unsent/{key}") }

// The other tabs' writes, since this one last began to catch up.
var heard = List<Write>()

task listen {
  window.on_storage(event => @heard.push(Write {
    browser_key: event.key else "",
    text: event.new_value,
  }))
}

// Runs `write`, which may change `key` in `:unsent`, once this tab is up to date. Calls mustn't
// overlap.
pub fn write_in_turn(key: Str, write: fn()) {
  await catch_up()
  write()

  // The tab may have been stopped just as it wrote. If it then hears of a write that doesn't take
  // the place of its own, that one came first, and has to be put back.
  loop {
    own = Storage.get(:unsent, key)
    await catch_up()
    missed = @heard.last_where(it => it.is_to(key)) else return
    if Storage.get(:unsent, key) != own or missed.text == own { return }
    _ = Storage.set(:unsent, key, missed.text)
  }
}

fn catch_up() {
  @heard = []
  var quiet = 0
  while quiet < quiet_trips {
    (began, count) = (Clock.monotonic(), @heard.size)
    await visit_browser()
    is_quiet = @heard.size == count and Clock.monotonic() - began < longest_trip
    quiet = if is_quiet { quiet + 1 } else { 0 }
  }
}

// Any question would do, since its answer queues behind what the browser has already sent, and so
// would a refusal. This one is quick even in a hidden tab, but a page on plain HTTP can't ask it.
fn visit_browser() {
  if navigator.supports("locks") {
    _ = await navigator.locks.query() catch _ {}
  } else {
    await sleep(10ms)
  }
}
