import icons { Icon }
import ../rules/gesture { Brush, Thickness, Tool }
import ../rules/stroke { Ink }
import ../state/saving
import ../state/studio

pub view Toolbar() {
  <div class="toolbar">
    <Tools/>
    <Inks/>
    <Thicknesses/>
    <div class="group history" role="group" aria-label="History">
      <button
        class="ghost icon"
        aria-label="Undo"
        data-tip="Undo"
        disabled={not saving.book.can_undo()}
        on.click={studio.undo()}
      >
        <Icon name={icons.undo_2}/>
      </button>
      <button
        class="ghost icon"
        aria-label="Redo"
        data-tip="Redo"
        disabled={not saving.book.can_redo()}
        on.click={studio.redo()}
      >
        <Icon name={icons.redo_2}/>
      </button>
      <button class="ghost" disabled={studio.is_blank} on.click={studio.clear()}>"Clear"</button>
    </div>
  </div>
}

// Move hands the keys to the can's view, so that the arrows work at once.
pub fn pick_up(tool: Tool) {
  if tool == :move and studio.photo is none { return }
  studio.choose(Brush { ..studio.brush, tool })
  if tool == :move { Window.focus("board-mirror") }
}

view Tools() {
  <div class="group" role="group" aria-label="Tool">
    for tool in Tool.all {
      <button
        class="plain tool"
        aria-pressed={studio.brush.tool == tool}
        data-tip={tool.hint}
        disabled={tool == :move and studio.photo is none}
        on.click={pick_up(tool)}
      >
        match tool {
          :pen => <Icon name={icons.pencil}/>
          :line => <Icon name={icons.slash}/>
          :circle => <Icon name={icons.circle}/>
          :patch => <Icon name={icons.paintbrush}/>
          :eraser => <Icon name={icons.eraser}/>
          :move => <Icon name={icons.move}/>
        }
        {tool.label}
      </button>
    }
  </div>
}

view Inks() {
  // Someone who picks a color means to draw with it, so that puts the eraser or Move down.
  fn dip(ink: Ink) {
    tool = if studio.brush.tool is :eraser | :move { Tool.pen } else { studio.brush.tool }
    studio.choose(Brush { ..studio.brush, tool, ink })
  }

  <div class="group inks" role="group" aria-label="Color">
    for ink in Ink.all {
      <button
        class="plain ink"
        style.background-color={ink.color}
        aria-label={ink.label}
        aria-pressed={studio.brush.ink == ink}
        on.click={dip(ink)}
      ></button>
    }
  </div>
}

view Thicknesses() {
  <div class="group" role="group" aria-label="Thickness">
    for thickness in Thickness.all {
      <button
        class="plain thickness"
        aria-label={thickness.label}
        data-tip={thickness.label}
        aria-pressed={studio.brush.thickness == thickness}
        on.click={studio.choose(Brush { ..studio.brush, thickness })}
      >
        <span style.width="{thickness.width * 3.0}px"></span>
      </button>
    }
  </div>
}
