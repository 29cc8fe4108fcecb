import ./paint/scene { Scene }
import ./state/studio
import ./views/board { Board }

view Page() {
  <main>
    <Board scene={Scene.from_above(studio.camera)} label="The paper"/>
  </main>
}
