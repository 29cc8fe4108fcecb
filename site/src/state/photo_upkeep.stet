// Keeps the album in step with the work. It opens the photos that are in use, stores those that
// the save names, and deletes those that nothing can bring back.
import storage
import ./album
import ./saving

// The page makes one of these, which works for as long as the page is open.
pub helper upkeep() {
  // This counts the times that another tab has stored or deleted a photo.
  var outside_changes = 0
  live other_tabs = storage.watch(album.folder, on.outside_change: @outside_changes += 1)

  task open_photos {
    restart on saving.images, @outside_changes

    await album.open(saving.images)
  }

  task tidy_photos {
    restart on saving.images, @outside_changes, saving.book.can_redo()

    ids = await album.take_stock()
    await album.store(ids.filter(id => saving.names_photo(id)))

    // A photo is stored before the save that names it, and after a crash that save comes back late.
    await sleep(3s)
    within_reach = saving.book.images_within_reach()
    await album.discard(ids.filter(id => not within_reach.has(id) and not saving.names_photo(id)))
  }
}
