// The button for Pause and Go on, and the patch that lets every press reach it while a sketch's
// list is open. A `menus.Select` can't be told to leave one button in reach, and would cost it a
// press in three ways.
//
// - Its backdrop takes every press outside the list, so `WayToPause` cuts a hole in that.
// - Its list may lie over the button, so pause_button.css moves the list up.
// - The page drops the rest of a double press once the first half has opened or closed a list, so
//   the button has `data-allow-double-press`.
import browser
import icons { Icon }
import page
import widgets/menus
import ./playback

const button_id = "pause"

// The widget's own elements. Its guide doesn't name the backdrop's class, so
// pausing_with_a_list.tests is what would notice if that changed.
const backdrop = ".floating-backdrop"
const list = ".floating-panel"

// A clip path can't give a size as a percentage, so this stands for the whole backdrop. It's more
// pixels than any window has, which saves following the window's size.
const past_the_edge = 99999

// It does both jobs, so that it keeps the keyboard's focus from one to the other.
pub view PauseButton(...button) {
  <button id={button_id} data-allow-double-press="" on.click={pause_or_go_on()} ...>
    <Icon name={if playback.is_waiting { icons.play } else { icons.pause }}/>
    if playback.is_waiting { "Go on" } else { "Pause" }
  </button>
}

fn pause_or_go_on() {
  // The backdrop would have done this, but the press went through its hole.
  menus.close_menu()
  if playback.is_waiting { playback.go_on() } else { playback.pause() }
}

// Draw this among a list's options. It shows nothing, and keeps the button in reach for as long as
// the list is open, even if the button comes or goes meanwhile.
pub view WayToPause() {
  task follow_button {
    await next_draw()
    await page.watch_rect("#{button_id}", button => make_way(button))
  }
}

fn make_way(button: page.Rect?) {
  whole = "M0 0H{past_the_edge}V{past_the_edge}H0Z"
  hole = button.map(it => "M{it.x} {it.y}h{it.width}v{it.height}H{it.x}Z") else ""
  set_style(backdrop, "clip-path", "path(evenodd, '{whole}{hole}')")

  // This is kept when the song ends, so that the list doesn't move under a finger.
  if button is some(box) { set_style(list, "--pause-top", "{box.y}px") }
}

fn set_style(selector: Str, property: Str, value: Str) {
  document.query_selector(selector)?.as<HTMLElement>()?.style.set_property(property, value)
}
