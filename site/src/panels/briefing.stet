// What the side panel shows while no bus is picked.
import ../game
import ../rules/groups { group_count }
import ../rules/weather { bulletin_count }

pub view Briefing() {
  live outlook = List.filled_by(group_count, group => game.day.outlook(group)).sum()

  <h2>"Find twenty gaps in the clouds"</h2>
  <p>
    "The moon's shadow comes ashore around 12:40. Every second that a group spends "
    <b>"unpacked"</b> ", "
    <b>"in the shadow"</b> " and " <b>"under clear sky"</b> " is a point."
  </p>
  if game.day.now() < 60 and game.day.moves.all(move => move.kind == :call) {
    <p class="prompt">
      "Each bus is making for the field in the brochure. Drag it to a better one, or pick its tile to see its choices. Then press Play."
    </p>
  }
  <dl>
    <div>
      <dt>"Forecast"</dt><dd id="bulletin">"{game.day.bulletin() + 1} of {bulletin_count}"</dd>
    </div>
    <div><dt>"On course for"</dt><dd id="outlook">"{@outlook.with_commas()} s"</dd></div>
  </dl>
  <Legend/>
}

view Legend() {
  <ul aria-label="Key to the map">
    <li>
      <span class="key"><i class="field">"70"</i></span>
      "A field, and its odds of a clear sky. The ring has a piece for each space."
    </li>
    <li>
      <span class="key"><i class="field held"></i></span>
      "A white piece is a space that's held by a call."
    </li>
    <li>
      <span class="key"><i class="bus">"7"</i></span>
      "One of your buses. It turns green as it unpacks."
    </li>
    <li>
      <span class="key"><i class="veil"></i></span>"The whiter the forecast, the likelier cloud is."
    </li>
    <li><span class="key"><i class="rival"></i></span>"A rival coach, after the same spaces."</li>
    <li><span class="key"><i class="road"></i></span>"A slow road, and a jammed one."</li>
    <li>
      <span class="key"><i class="center"></i></span>"The center line, where it's dark longest."
    </li>
  </ul>
}
