import icons { Icon }
import widgets/toasts
import widgets/tooltips
import ./views/boards { Boards }
import ./views/measuring { Measuring }
import ./views/printing { PrintDialog, Printout }
import ./views/starters { Starters }
import ./views/toolbar { Toolbar }
import ./views/verdict { Verdict }

var is_about_to_print = false

view Page() {
  <div>
    <div class="app">
      <Masthead/>
      <Measuring/>
      <main>
        <Toolbar/>
        <Boards/>
        <Verdict/>
        <Starters/>
      </main>
      if @is_about_to_print { <PrintDialog on.close={@is_about_to_print = false}/> }
      <toasts.ToastList/>
      <tooltips.Tooltips/>
    </div>
    <Printout/>
  </div>
}

view Masthead() {
  <header class="masthead">
    <hgroup>
      <h1>"The Picture in the Can"</h1>
      <p>"Draw a picture, print its smear, and stand a shiny can on it to bring it back."</p>
    </hgroup>
    <button class="primary" on.click={@is_about_to_print = true}>
      <Icon name={icons.printer}/>"Print…"
    </button>
  </header>
}
