// One version of the song, drawn as a ribbon. A moan follows its pitch, and a click is a tick.
import ./alignment { Mark, column_width, marks }
import ./crossing { Crossing }
import ./excerpt { Cell, Playhead, one_phrase }
import ./following
import ./playback
import ./rhythm
import ./song { Moan }
import ./wording { describe_phrase }

// The drawing's units. A singer's own pitch is at the height of `thread`.
const per_second = 100.0
const per_semitone = 2.2
const thread = 38.0
const height = 70.0

// A phrase begins with a breath. Half of that is drawn after the phrase, to center it in its
// column.
const half_breath = 20.0

pub view Ribbon(crossing: Crossing, stop: Int) {
  // A tall note can put the ribbon that's lit a long way from the singer's row.
  task stay_in_view {
    run while playback.playhead?.cell.stop == stop

    await following.bring_into_view("ribbon-{stop}")
  }

  <div id="ribbon-{stop}" class="ribbon">
    for phrase in 0..crossing.lineage.versions[stop].size {
      <Column crossing={crossing} stop={stop} phrase={phrase}/>
    }
  </div>
}

view Column(crossing: Crossing, stop: Int, phrase: Int) {
  live width = per_second * column_width(crossing.lineage, phrase)
  live drawn = marks(crossing.lineage, stop, phrase)
  live sung = crossing.lineage.versions[stop][phrase]
  live cell = Cell { stop, phrase }

  <button
    class="phrase plain"
    class.playing={playback.playhead?.cell == @cell}
    on.click={playback.play([one_phrase(crossing, @cell)])}
    aria-label="{crossing.route[stop].title}'s {describe_phrase(@sung)}"
    style.flex-grow={@width}
  >
    <svg viewBox="{half_breath} 0 {@width} {height}" preserveAspectRatio="none" aria-hidden="true">
      <line class="thread" x1={half_breath} x2={half_breath + @width} y1={thread} y2={thread}/>
      for changed_at in 1..=stop {
        <Band
          drawn={@drawn}
          changed_at={changed_at}
          color={crossing.route[changed_at].color}
          is_new={changed_at == stop}
        />
      }
      for index, mark in @drawn key index {
        <Shape
          mark={mark}
          color={mark.changed_at.map(at => crossing.route[at].color)}
          is_sounding={
            mark.index is some(sound) and playback.playhead == Playhead { cell: @cell, sound }
          }
        />
      }
    </svg>
  </button>
}

// A stripe behind one singer's change. The stripes of all the ribbons join up, and so show the
// change being handed down.
view Band(drawn: [Mark], changed_at: Int, color: Literal, is_new: Bool) {
  changed = drawn.filter(mark => mark.changed_at == changed_at)
  left = per_second * (changed.first() else return).start - 8.0
  right = per_second * (changed.last() else return).end + 8.0

  <rect class="band" class.new={is_new} x={left} width={right - left} height={height} fill={color}/>
}

view Shape(mark: Mark, color: Literal?, is_sounding: Bool) {
  live middle = per_second * (mark.start + mark.end) / 2.0

  <g
    class="mark"
    class.dropped={mark.index is none}
    class.sounding={is_sounding}
    style.color={color}
  >
    match mark.sound {
      :moan(moan) => <path class="moan" d={outline(moan, mark)}/>
      :click => <line
        class="click"
        x1={@middle}
        x2={@middle}
        y1={thread - 13.0}
        y2={thread + 13.0}
      />
    }
  </g>
}

// Goes along the top of the moan and back along its bottom. It's as thick as the moan is loud.
fn outline(moan: Moan, mark: Mark) -> Text {
  top = List.filled_by(81, step => edge(moan, mark, F64(step) / 80.0, -1.0))
  bottom = List.filled_by(81, step => edge(moan, mark, F64(step) / 80.0, 1.0))
  "M{(top + bottom.reversed()).join("L")}Z"
}

fn edge(moan: Moan, mark: Mark, progress: F64, side: F64) -> Text {
  x = per_second * (mark.start + progress * (mark.end - mark.start))
  center = thread - per_semitone * rhythm.semitones(moan, progress)
  y = center + side * 5.5 * rhythm.loudness(moan, progress)
  "{x.to_fixed(1)} {y.to_fixed(1)}"
}
