import icons { Icon }
import widgets/shortcuts
import widgets/toasts
import widgets/tooltips
import ./state/photo_upkeep { upkeep }
import ./state/studio
import ./views/boards { Boards }
import ./views/help { HelpDialog }
import ./views/keys { Shortcut }
import ./views/measuring { Measuring }
import ./views/not_saved { UnderSaveWarning }
import ./views/photo_buttons { PhotoButtons }
import ./views/printing { PrintDialog, Printout }
import ./views/starters { Starters }
import ./views/toolbar { Toolbar, pick_up }
import ./views/verdict { Verdict }
import ./views/warnings { Warnings }

var is_about_to_print = false
var is_reading_help = false
var listener = shortcuts.Listener()
live photos = upkeep()

fn obey(shortcut: Shortcut) {
  match shortcut {
    :undo => studio.undo()
    :redo => studio.redo()
    :cancel => studio.cancel()
    :print => @is_about_to_print = true
    :help => @is_reading_help = true
    :tool(tool) => pick_up(tool)
  }
}

view Page() {
  <div on.keydown={if @listener.press(event, keys.commands) is some(shortcut) { obey(shortcut) }}>
    <UnderSaveWarning>
      <div class="app">
        <Masthead/>
        <Measuring/>
        <main>
          <Toolbar/>
          <Boards/>
          <Verdict/>
          <Starters/>
        </main>
        if @is_about_to_print { <PrintDialog on.close={@is_about_to_print = false}/> }
        if @is_reading_help { <HelpDialog on.close={@is_reading_help = false}/> }
        <Warnings/>
        <toasts.ToastList/>
        <tooltips.Tooltips/>
      </div>
    </UnderSaveWarning>
    <Printout/>
  </div>
}

view Masthead() {
  <header class="masthead">
    <hgroup>
      <h1>"The Picture in the Can"</h1>
      <p>
        "Draw on the can or the paper. Print the smear, and a shiny can turns it back into your picture."
      </p>
    </hgroup>
    <PhotoButtons/>
    <button class="ghost" on.click={@is_reading_help = true}>"How it works"</button>
    <button class="primary" on.click={@is_about_to_print = true}>
      <Icon name={icons.printer}/>"Print…"
    </button>
  </header>
}
