// A photograph with its caption, and the dialog that shows one at full size.
import browser
import icons { Icon }
import widgets/dialog
import ../game
import ../screen
import ../words
import ./caption
import ./photo { Photo }

pub view Postcard(group: Size) {
  <figure class="postcard">
    <button
      class="plain"
      aria-label="Enlarge the photograph from bus {group + 1}"
      on.click={screen.enlarge(group)}
    >
      <Photo group={group} height={400} class="print"/>
    </button>
    <Caption group={group}/>
  </figure>
}

view Caption(group: Size) {
  log = game.day.logs[group]
  sighting = log.sighting else return

  <figcaption>
    <q>{caption.remark(log, group)}</q>
    <p class="from">
      "Bus {group + 1}, {game.day.world.groups[group].name} · {caption.whereabouts(game.day, sighting)}, {words.clock(sighting.second)}"
    </p>
    <div class="seconds" aria-hidden="true">
      for index, run in log.runs key index {
        <i class="fate-{run.fate.name}" style.flex-grow={run.seconds}></i>
      }
    </div>
    <p class="account">{caption.account(log)}</p>
  </figcaption>
}

pub view Enlargement(group: Size) {
  <dialog.Dialog
    aria-label="Photograph from bus {group + 1}"
    class="enlargement"
    on.close={screen.enlarge(none)}
  >
    <figure class="postcard">
      <Photo group={group} height={1000} id="enlarged" class="print"/>
      <Caption group={group}/>
    </figure>
    <footer>
      <button on.click={await download(group)}>
        <Icon name={icons.download}/>"Save the photograph"
      </button>
      <button autofocus on.click={screen.enlarge(none)}>"Close"</button>
    </footer>
  </dialog.Dialog>
}

fn download(group: Size) {
  canvas = document.element("canvas#enlarged")
  picture = await canvas.blob("image/png") else return
  Files.download(
    File([picture], "eclipse-{game.day.world.seed}-bus-{group + 1}.png", type: "image/png")
  )
}
