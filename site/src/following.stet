// At the reveal, the page follows what's playing, until the player scrolls for herself.
import browser
import ./game
import ./playback

// Where the page was last scrolled to, other than by the player.
var left_at: F64? = none
var has_scrolled = false

// This watches the page move, and not the player's hands, so it needs no list of the ways to
// scroll. It starts afresh when something is played after a silence, as Every change always is.
task watch_scrolling {
  run while game.round.is_revealed and playback.is_busy

  (@left_at, @has_scrolled) = (none, false)

  // Drawing the reveal, and focusing its verdict, move the page too.
  await next_draw()
  mark_place()
  window.on_resize(_ => mark_place())
  window.on_scroll(_ => notice_scrolling())
}

pub fn bring_into_view(id: Str) {
  await next_draw()

  // The browser may not have reported her latest scroll yet.
  notice_scrolling()
  if @has_scrolled { return }
  document.get_element_by_id(id)?.scroll_into_view(block: :nearest)
  mark_place()
}

fn mark_place() { @left_at = window.scroll_y }

fn notice_scrolling() {
  place = @left_at else return
  if window.scroll_y == place { return }

  // At its foot, the page is moved up whenever the bar's words take fewer lines.
  if window.scroll_y < place and is_at_foot() { mark_place() } else { @has_scrolled = true }
}

fn is_at_foot() -> Bool {
  window.scroll_y + F64(window.inner_height) > F64(document.document_element.scroll_height) - 1.0
}
