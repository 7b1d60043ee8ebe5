import ./map/chart { Chart }
import ./panels/top_bar { TopBar }

view Page() {
  <div class="game dark">
    <TopBar/>
    <main><Chart/></main>
  </div>
}
