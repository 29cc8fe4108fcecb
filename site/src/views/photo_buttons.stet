// The buttons that add and remove the photo.
import icons { Icon }
import uploads
import ../state/studio

pub view PhotoButtons() {
  <div class="photo-buttons" role="group" aria-label="Photo">
    if studio.photo is not none {
      <button class="ghost" on.click={studio.remove_photo()}>"Remove photo"</button>
    }
    <uploads.FileButton
      accept="image/jpeg,image/png,image/webp"
      multiple={false}
      aria-busy={studio.add_photo.running}
      on.files={if value.first() is some(file) { studio.add_photo(file) }}
    >
      <Icon name={icons.image_plus}/>"Add a photo…"
    </uploads.FileButton>
  </div>
}
