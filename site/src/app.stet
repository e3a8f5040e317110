// A listening puzzle: put the versions of a whale's song in the order that it traveled.
import site
import widgets/dialog
import widgets/toasts
import ./carrying { CarriedWhale }
import ./chart { Chart }
import ./game
import ./help { Help }
import ./prompt { Prompt }
import ./reveal { Reveal }
import ./seas { Seas }
import ./sharing
import ./singers { Singers }
import ./speaker { Speaker, WebAudio }

with Speaker = WebAudio {}

// The page works in any folder of a site.
const config = site.Config { base: "./" }

// A round that's under way is given up only when the player has said yes.
claim before game.abandon(_, _, _) { dialog.confirm returned true }

view Page() {
  task follow_link { await sharing.follow_link() }

  <main class="dark">
    <header>
      <hgroup>
        <h1>"The Song Crosses the Ocean"</h1>
        <p>
          "Each whale learned the song from the last, and changed one thing. Can you hear the way it went?"
        </p>
      </hgroup>
      <Help/>
    </header>
    <Seas>
      if game.voyage.is_practice() {
        <p class="practice">"Practice: you've played this song before, so it won't count."</p>
      }
      <Chart/>
      if game.answer is some(answer) { <Reveal answer={answer}/> } else { <Singers/> }
      <Prompt/>
    </Seas>
    <CarriedWhale/>
    <dialog.ConfirmDialog/>
    <toasts.ToastList/>
  </main>
}
