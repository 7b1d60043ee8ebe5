import widgets/toasts
import ./game
import ./map/chart { Chart }
import ./map/pointing
import ./panels/desk { Desk }
import ./panels/strip { Strip }
import ./panels/top_bar { TopBar }
import ./photo/postcard { Enlargement }

view Page() {
  <div
    class="game"
    on.keydown.escape={
      pointing.drop_drag()
      game.select(none)
    }
  >
    <TopBar/>
    <main>
      <Chart/>
      <Desk/>
    </main>
    <Strip/>
    if game.enlarged is some(group) { <Enlargement group={group}/> }
    <toasts.ToastList/>
  </div>
}
