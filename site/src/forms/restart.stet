// A form starts over if another tab changes what it shows, so that it can't save what's out of
// date. It keeps its entries through any other change.

pub view RestartNotice() {
  <p class="alert warning" role="alert">
    "Another tab changed what's in this form, so it has started over."
  </p>
}
