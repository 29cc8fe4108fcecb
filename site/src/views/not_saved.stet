// The words that say that a reload would lose something. They have a strip of the window to
// themselves, and meanwhile the page scrolls in what's left, so they stay in sight and cover
// nothing.
import browser
import ../state/saving

pub view UnderSaveWarning(children: view()) {
  // Whichever of the window and the box takes over the scrolling goes on from the same place.
  task keep_place {
    restart on saving.is_unsaved

    box = document.query_selector("#under-warning") else return
    place = window.scroll_y + box.scroll_top
    await next_draw()
    if saving.is_unsaved { box.scroll_top = place } else { window.scroll_to(top: place) }
  }

  <div class.unsaved={saving.is_unsaved}>
    if saving.is_unsaved {
      <p class="not-saved" role="alert">
        "Not saved. A reload will go back to your last saved picture."
      </p>
    }
    <div id="under-warning">children()</div>
  </div>
}
