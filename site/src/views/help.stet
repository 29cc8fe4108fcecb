import widgets/dialog
import widgets/shortcuts
import ./keys

pub view HelpDialog(on.close) {
  <dialog.Dialog class="help" aria-label="How it works" on.close={on.close()}>
    <div class="columns">
      <div class="stack wide">
        <h2 tabindex="-1" autofocus>"How it works"</h2>
        <p>
          "A shiny can squeezes a wide fan of paper into a narrow reflection. This page follows the light from your eye, off the can and down to the paper, and stretches your picture by just as much as the can will squeeze it. Point at either view to see one ray."
        </p>
        <p>
          "Lines swell and shrink on the paper so that they look even in the can. Shaded paper is out of the can's sight, and shaded metal reflects places that a printer can't reach. Whatever you draw there is flagged in red."
        </p>
        <p>
          "A photo goes under whatever you draw. Trim it to a face, and place it with Move. It never leaves this device."
        </p>
        <p>
          "Anything smooth, shiny and straight-sided will do: a steel bottle, a flask, a piece of chrome pipe, or a can that's wrapped in mirror film. Measure it before you draw."
        </p>
      </div>
      <div class="stack wide-only">
        <h2>"Keys"</h2>
        <shortcuts.Sheet commands={keys.commands}/>
      </div>
    </div>
    <footer><button on.click={on.close()}>"Close"</button></footer>
  </dialog.Dialog>
}
