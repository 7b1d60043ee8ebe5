// Which clouds the map shows, and which dialogs are open.
import ./game
import ./map/backdrop { Overlay }
import ./map/pointing
import ./picking
import ./rules/day { Day, nightfall }

pub var overlay = overlay_for(game.day)
pub var shows_help = false
pub var shows_album = game.day.is_over()

// The group whose photograph is open at full size.
pub var enlarged: Size? = none

fn overlay_for(day: Day) -> Overlay {
  if day.now() < nightfall { :forecast } else { :live_sky }
}

pub fn set_overlay(chosen: Overlay) { @overlay = chosen }
pub fn show_help(is_shown: Bool) { @shows_help = is_shown }
pub fn show_album(is_shown: Bool) { @shows_album = is_shown }
pub fn enlarge(group: Size?) { @enlarged = group }

// This is for a day that has just been opened.
pub fn start_afresh() {
  (@overlay, @shows_album, @enlarged) = (overlay_for(game.day), game.day.is_over(), none)
}

// The player should see the whole shadow come, and have the side panel free for the photographs.
pub fn clear_for_the_shadow() {
  @overlay = :live_sky
  picking.pick(none)
  pointing.show_whole_map()
}
