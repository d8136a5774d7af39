import browser

// Back or Forward can bring this page back just as she left it, whatever she has flown since. It's
// then stale, and neither shows nor saves anything until it has been loaded afresh.
pub var is_stale = false

task reload_when_brought_back {
  loop {
    if (await window.next_pageshow()).persisted {
      @is_stale = true
      window.location.reload()
    }
  }
}
