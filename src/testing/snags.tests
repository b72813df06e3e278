// What can keep a press from being saved at once.
import test_tabs { BrowserTab }
import server/scenarios { kill, start, wait }

pub type Snag = no_signal | slow_request | server_down | mistyped | none_ticked
pub type ConnectionSnag = Snag where it is :no_signal | :slow_request | :server_down

pub const connection_snags: List<ConnectionSnag> = [:no_signal, :slow_request, :server_down]

// Cuts the page off from the server, or joins them again, if the snag is of that kind.
pub fn set_outage(tab: BrowserTab, snag: Snag, is_on: Bool) {
  if snag is :no_signal {
    tab.set_network(if is_on { :offline } else { :ok })
  }

  if snag is :server_down {
    if is_on { kill() } else { start([]) }
  }
}

// Presses the button, in such a way that no request gets through for this long.
pub fn save_late(tab: BrowserTab, button: Str, snag: ConnectionSnag, delay: Duration) {
  if snag is :slow_request {
    tab.set_network(:late_request(delay))
    tab.click(button)
    tab.close()  // or else the page would send it again
    return wait(delay + 1s)
  }

  set_outage(tab, snag, true)
  tab.click(button)
  wait(delay + 1s)
  set_outage(tab, snag, false)
  wait(10s)
  tab.click(button)
}
