// Nobody can scroll a projector, so this shrinks what's inside it until that fits.
import browser

// Its parent sets its height, and what's inside has to be sized in ems. Something around it has to
// clip what overflows, or a scroll bar could change its width after it has been measured.
pub view Fitted(children: view()) {
  <div class="fitted" on.mount={keep_fitted(element)}>children()</div>
}

// How tall the words are depends on the names and the font, so they're measured.
fn keep_fitted(box: HTMLElement) {
  ResizeObserver(_ => fit(box)).observe(box)
  MutationObserver(_ => fit(box))
    .observe(box, child_list: true, character_data: true, subtree: true)
}

// Finds the largest scale that fits, by halving. The browser draws only the last that's tried.
fn fit(box: HTMLElement) {
  if fits_at(box, 1.0) { return }
  var (fitting, too_large) = (0.1, 1.0)
  for _ in 0..8 {
    scale = (fitting + too_large) / 2.0
    if fits_at(box, scale) { fitting = scale } else { too_large = scale }
  }

  _ = fits_at(box, fitting)
}

fn fits_at(box: HTMLElement, scale: F64) -> Bool {
  box.style.font_size = "{scale}em"
  box.scroll_height <= box.client_height
}
