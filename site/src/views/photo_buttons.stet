// The buttons that add, trim and remove the photo.
import icons { Icon }
import uploads
import ../paint/photos { OpenPhoto }
import ../state/studio
import ./trimming { TrimDialog }

pub view PhotoButtons() {
  if studio.shown_photo is some(open) { <TrimButton key={open.pair.photo.image.id} open={open}/> }
  if studio.photo is not none {
    <button class="ghost" on.click={studio.remove_photo()}>"Remove photo"</button>
  }
  <uploads.FileButton
    accept="image/jpeg,image/png,image/webp"
    multiple={false}
    aria-busy={studio.add_photo.running}
    on.files={if value.first() is some(file) { studio.add_photo(file) }}
  >
    <Icon name={icons.image_plus}/>"Add a photo…"
  </uploads.FileButton>
}

// Its dialog goes if another tab takes the photo away.
view TrimButton(open: OpenPhoto) {
  var is_trimming = false

  <button class="ghost" on.click={@is_trimming = true}><Icon name={icons.crop}/>"Trim…"</button>
  if @is_trimming {
    <TrimDialog open={open} on.close={@is_trimming = false}/>
  }
}
