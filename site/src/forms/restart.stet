// A form starts over if another tab changes what it shows, so that it can't save what's out of
// date. It keeps its entries through any other change.

// A form takes this count as its key and gives it to its notice, so it can't start over in silence.
pub helper restarts<T: Equal + Copy + Owned>(shown: T) {
  var at_start = shown
  pub var count = 0

  task follow {
    restart on shown

    if shown != @at_start { (@at_start, @count) = (shown, @count + 1) }
  }
}

pub view RestartNotice(count: Int) {
  if count > 0 {
    <p class="alert warning" role="alert">
      "Another tab changed what's in this form, so it has started over."
      if count > 1 { " That has now happened {count} times." }
    </p>
  }
}
