import ./views/boards { Boards }

view Page() {
  <div class="app">
    <header class="masthead">
      <hgroup>
        <h1>"The Picture in the Can"</h1>
        <p>"Draw a picture, print its smear, and stand a shiny can on it to bring it back."</p>
      </hgroup>
    </header>
    <main><Boards/></main>
  </div>
}
