// The side panel, which shows whatever matters most just now.
import ../game
import ../photo/postcard { Postcard }
import ../picking
import ./briefing { Briefing }
import ./bus_panel { BusPanel }
import ./radio { Radio }

pub view Desk() {
  live latest_photo = game.day.news.last_where(news => news.event is :photo(_))?.event

  <aside aria-label="Dispatch desk">
    if picking.picked is some(group) {
      <BusPanel group={group}/>
    } else {
      if @latest_photo is some(:photo(group)) { <Postcard group={group}/> } else { <Briefing/> }
      <Radio/>
    }
  </aside>
}
