// The rules in brief, and the keys.
import widgets/dialog
import widgets/shortcuts
import ../keys
import ../screen

pub view Help() {
  <dialog.Dialog aria-label="How to play" class="help" on.close={screen.show_help(false)}>
    <h2>"How to play"</h2>
    <ul>
      <li>
        <b>"Scoring. "</b>
        "A group scores each whole second that it spends unpacked, inside the shadow and under clear sky. It's dark for over seven minutes on the center line, and about two near the edge."
      </li>
      <li>
        <b>"Forecasts. "</b>
        "There are six, 45 minutes apart, and each is sharper than the last. They give honest odds for the moment that the shadow passes, but none is ever sure."
      </li>
      <li>
        <b>"Moving. "</b>
        "Unpacking takes from 6 to 32 minutes, and packing up takes half as long. Times assume that the roads stay as they are, and they get worse toward noon."
      </li>
      <li>
        <b>"Spaces. "</b>
        "A field has two to four, and they go to whoever comes first. A bus that's turned away heads for the nearest field with room, unless you send it somewhere else. The radio warns you once a trip if a bus will find no room."
      </li>
      <li>
        <b>"Calls. "</b>
        "You have six a day. Each holds a space for the picked bus at the field that it's heading for, if that has room now, whoever else is on the way. The hold lasts until the bus parks there or you send it elsewhere, and a spent call never comes back."
      </li>
      <li>
        <b>"Taking back. "</b>
        "This sends the picked bus back to the field that it was heading for before its last order, from wherever it is now. If it held a space there, it holds it again for no call, so that field must have room. It goes one step only, and it's too late if the bus has since been turned away or sent its photograph."
      </li>
    </ul>
    <shortcuts.Sheet commands={keys.commands}/>
    <footer><button class="primary" on.click={screen.show_help(false)}>"Got it"</button></footer>
  </dialog.Dialog>
}
