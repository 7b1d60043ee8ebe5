// Buses to the Shadow: steer a fleet of eclipse tours toward gaps in the clouds.
import widgets/dialog
import widgets/toasts
import ./game
import ./keys
import ./map/chart { Chart }
import ./panels/album { Album }
import ./panels/desk { Desk }
import ./panels/help { Help }
import ./panels/strip { Strip }
import ./panels/top_bar { TopBar }
import ./photo/postcard { Enlargement }
import ./slots

// No news is shown in a way that could outlast its day.
claim never uses toasts.show
claim never uses toasts.show_with_button except [game.announce, slots.report_failure]

view Page() {
  <div class="game" on.keydown={keys.press(event)}>
    <TopBar/>
    <main>
      <Chart key={game.attempt}/>
      <Desk/>
    </main>
    <Strip/>
    if game.shows_help { <Help/> }
    if game.shows_album { <Album/> }
    if game.enlarged is some(group) { <Enlargement group={group}/> }
    <dialog.ConfirmDialog/>
    <toasts.ToastList/>
  </div>
}
