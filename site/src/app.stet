import widgets/toasts
import widgets/tooltips
import ./views/boards { Boards }
import ./views/measuring { Measuring }
import ./views/starters { Starters }
import ./views/toolbar { Toolbar }
import ./views/verdict { Verdict }

view Page() {
  <div class="app">
    <header class="masthead">
      <hgroup>
        <h1>"The Picture in the Can"</h1>
        <p>"Draw a picture, print its smear, and stand a shiny can on it to bring it back."</p>
      </hgroup>
    </header>
    <Measuring/>
    <main>
      <Toolbar/>
      <Boards/>
      <Verdict/>
      <Starters/>
    </main>
    <toasts.ToastList/>
    <tooltips.Tooltips/>
  </div>
}
