// The two views, side by side.
import icons { Icon }
import uploads
import ../paint/scene { Scene }
import ../state/studio
import ./board { Board }

pub view Boards() {
  var is_stepped_back = false
  live in_can = if @is_stepped_back {
    Scene.stepped_back(studio.camera)
  } else {
    Scene.close_up(studio.camera)
  }

  live on_paper = Scene.from_above(studio.camera)

  <uploads.DropZone
    class="boards"
    on.files={if value.first() is some(file) { studio.add_photo(file) }}
  >
    <figure>
      <figcaption>
        <h2>"In the can"</h2>
        <button class="ghost small" on.click={@is_stepped_back = not @is_stepped_back}>
          if @is_stepped_back {
            <Icon name={icons.zoom_in}/>
            "Lean in"
          } else {
            <Icon name={icons.zoom_out}/>
            "Step back"
          }
        </button>
      </figcaption>
      <Board scene={@in_can} label="The reflection in the can"/>
    </figure>
    <figure>
      <figcaption>
        <h2>"On the paper"</h2>
        <span class="legend">"Shaded areas won't show"</span>
      </figcaption>
      <Board scene={@on_paper} label="The sheet of paper"/>
    </figure>
  </uploads.DropZone>
}
