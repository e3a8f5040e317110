// Links such as ?sea=strait&song=1234, which give a friend the same crossing.
import browser
import icons { Icon }
import router
import widgets/dialog
import widgets/toasts
import ./crossing { Seed }
import ./game
import ./sea { Sea }

pub view ShareButton() {
  <button on.click={await copy_link()}><Icon name={icons.link}/>"Challenge a friend"</button>
}

fn copy_link() {
  here = window.location
  link = "{here.origin}{here.pathname}?sea={game.round.sea().name}&song={game.round.seed()}"
  if await Clipboard.write(link) {
    toasts.show("Link copied. It opens this song, with the answer hidden.", kind: :success)
  } else {
    toasts.show("This browser wouldn't copy the link, which is {link}", duration: 0s)
  }
}

pub fn follow_link() {
  if router.query("song") is none { return }
  linked = linked_crossing()

  // If the address kept its query, a reload would go back to this song from any later one.
  router.replace("?")
  (sea, seed) = linked else {
    toasts.show("That link doesn't lead to a song, so here's one of your own.", kind: :warning)
    return
  }

  // Another tab may begin a round while the question is open, and then she's asked about that one.
  while seed_in_the_way(sea, seed) is some(own) {
    if not await may_abandon(sea) { return }
    game.abandon(sea, own, seed)
  }

  game.begin(sea, seed)
}

fn seed_in_the_way(sea: Sea, linked: Seed) -> Seed? {
  voyage = game.logbook.voyage(sea)
  if voyage.is_under_way() and voyage.round.seed() != linked { voyage.round.seed() } else { none }
}

fn linked_crossing() -> (Sea, Seed)? {
  sea = try Sea.from_name(try router.query("sea"))
  (sea, try u32.of(try (try router.query("song")).to_int()))
}

fn may_abandon(sea: Sea) -> Bool {
  await dialog.confirm(
    "Open your friend's song?",
    detail: "It will replace the one that you've begun in {sea.title}.",
    accept: "Open it",
    decline: "Keep mine",
  )
}
