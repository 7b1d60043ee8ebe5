// Buses to the Shadow: steer a fleet of eclipse tours toward gaps in the clouds.
import widgets/dialog
import widgets/toasts
import ./game
import ./keys
import ./map/chart { Chart }
import ./news
import ./notices { Notices }
import ./panels/album { Album }
import ./panels/desk { Desk }
import ./panels/help { Help }
import ./panels/strip { Strip }
import ./panels/top_bar { TopBar }
import ./photo/postcard { Enlargement }
import ./saving/best_scores
import ./saving/progress
import ./saving/shelf
import ./saving/slots
import ./screen

// No news is shown in a way that could outlast its day.
claim never uses toasts.show
claim never uses toasts.show_with_button except [news.announce, notices.report_failed_save]

// No save changes another eclipse's day. The page writes for an eclipse only once a save of that
// one's day has been taken, or its best score has been looked up to be bettered.
claim never uses Storage.set except [shelf.put, best_scores.record]

claim before slots.write(_, seed, _) {
  (any progress.overwrite(_, _, day, _) returned true { day.seed == seed })
    or (any best_scores.best_of(scored) returned _ { scored == seed })
}

view Page() {
  <div class="game" on.keydown={keys.press(event)}>
    <TopBar/>
    <main>
      <Chart key={game.attempt}/>
      <Desk/>
    </main>
    <Strip/>
    if screen.shows_help { <Help/> }
    if screen.shows_album { <Album/> }
    if screen.enlarged is some(group) { <Enlargement group={group}/> }
    <dialog.ConfirmDialog/>
    <Notices/>
  </div>
}
