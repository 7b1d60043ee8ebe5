import ./map/chart { Chart }
import ./panels/top_bar { TopBar }

view Page() {
  <div class="game">
    <TopBar/>
    <main><Chart/></main>
  </div>
}
