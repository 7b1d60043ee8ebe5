import ./game
import ./map/chart { Chart }
import ./map/pointing
import ./panels/strip { Strip }
import ./panels/top_bar { TopBar }

view Page() {
  <div
    class="game"
    on.keydown.escape={
      pointing.drop_drag()
      game.select(none)
    }
  >
    <TopBar/>
    <main><Chart/></main>
    <Strip/>
  </div>
}
