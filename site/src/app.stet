import widgets/toasts
import ./game
import ./map/chart { Chart }
import ./map/pointing
import ./panels/briefing { Briefing }
import ./panels/bus_panel { BusPanel }
import ./panels/radio { Radio }
import ./panels/strip { Strip }
import ./panels/top_bar { TopBar }

view Page() {
  <div
    class="game"
    on.keydown.escape={
      pointing.drop_drag()
      game.select(none)
    }
  >
    <TopBar/>
    <main>
      <Chart/>
      <aside aria-label="Dispatch desk">
        if game.selected is some(group) { <BusPanel group={group}/> } else { <Briefing/><Radio/> }
      </aside>
    </main>
    <Strip/>
    <toasts.ToastList/>
  </div>
}
