// How to play, with a sound for each thing that the player has to listen for.
import icons { Icon }
import widgets/dialog
import ./excerpt { Excerpt }
import ./playback
import ./song { Change, Moan, Phrase }

const example = Phrase { moan: :arch, clicks: 3 }

table Lesson | title: Str             | hint: Str {
  altered    | "A moan is altered"    | "The arching wail becomes a growl."
  repeated   | "A phrase is repeated" | "The wail and its clicks come twice."
  dropped    | "A click is dropped"   | "Three clicks become two."
}

table change_in(lesson: Lesson) -> Change {
  :altered  => :alter_moan(:growl)
  :repeated => :repeat_phrase
  :dropped  => :drop_click
}

pub view Help() {
  var is_open = false

  fn close() {
    if not playback.is_in_a_listen { playback.stop() }
    @is_open = false
  }

  <button class="help" aria-label="How to play" on.click={@is_open = true}>
    <Icon name={icons.circle_question_mark}/><span class="wide-only">"How to play"</span>
  </button>
  if @is_open {
    <dialog.Dialog class="guide" aria-label="How to play" on.close={close()}>
      <Guide/>
      <footer><button class="primary" on.click={close()}>"Back to the sea"</button></footer>
    </dialog.Dialog>
  }
}

view Guide() {
  <h2 tabindex="-1" autofocus>"How to play"</h2>
  <p>
    "The Elder sings the original: a few phrases, each a moan and some clicks. The next whale on the "
    "route makes one change and passes the song on, and no change is ever undone. So a song with "
    <strong>"one change belongs at stop 1"</strong>", one with two at stop 2, and so on."
  </p>
  <p>
    "Listens are limited, so sketch or take notes. Some voices are higher, lower or quicker than others, but "
    "that's never a change, and says nothing about the route."
  </p>
  <h3>"Hear the three changes, before and after"</h3>
  <div class="lessons">
    for lesson in Lesson.all {
      <Sample name={lesson.title} excerpts={before_and_after(lesson)}>
        <span>{lesson.title}<small>{lesson.hint}</small></span>
      </Sample>
    }
  </div>
  <h3>"Hear the seven moans"</h3>
  <div class="moans">
    for moan in Moan.all {
      <Sample
        name={moan.description}
        excerpts={[by_the_elder(Phrase { moan, clicks: 0 }, moan.description)]}
      >
        {moan.description}
      </Sample>
    }
  </div>
  <h3>"Sketch what you hear"</h3>
  <p>
    "Each card has a sketch, with a row for each phrase: its moan, its clicks, and whether it's sung "
    "twice. Fill in the Elder's, even while she sings. For the others, "
    <strong>"set only what changed"</strong>
    ". A part with a dashed edge follows the Elder's sketch."
  </p>
  <p>
    "Once the Elder's is complete, each sketch counts its changes, and you're told which neighbors "
    "on your route don't fit. That goes by your sketches alone, so it's only as right as your ear. "
    "The reveal then shows and plays what you misheard."
  </p>
  <p>
    "If you fall behind, press "
    <strong>"Pause"</strong>
    ". The whale finishes her phrase, and waits "
    "until you press "
    <strong>"Go on"</strong>
    ". That costs no listen, so pause as often as you like."
  </p>
  if playback.refusal == :to_begin {
    <p role="alert" class="warning">"This browser wouldn't play any sound."</p>
  }
}

// A sample is free, so it mustn't cut short a listen that was paid for.
view Sample(name: Str, excerpts: List<Excerpt>, children: view()) {
  <button
    class.playing={playback.caption == excerpts[0].caption}
    aria-label={name}
    aria-disabled={playback.is_in_a_listen}
    on.click={if not playback.is_in_a_listen { playback.play(excerpts) }}
  >
    <Icon name={icons.play}/>
    children()
  </button>
}

fn before_and_after(lesson: Lesson) -> List<Excerpt> {
  after = example.changed(change_in(lesson)) else panic("the example can take any of the changes")
  [by_the_elder(example, lesson.title), by_the_elder(after, lesson.title)]
}

fn by_the_elder(phrase: Phrase, name: Str) -> Excerpt {
  Excerpt { voice: :elder, phrases: [phrase], caption: "Example: {name}" }
}
