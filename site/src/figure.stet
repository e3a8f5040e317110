// The drawing of a whale. Its rings are the same for every song, so they're no picture of the
// sound.
import ./playback
import ./whale { Whale }

const body = "M57 -2C55 -10 40 -16 20 -17C6 -18 -6 -16 -14 -13L-20 -17C-21 -14 -22 -12 -25 -10C-32 -7 -38 -6 -43 -9"
  + "C-44 -16 -49 -22 -57 -25C-56 -19 -54 -13 -50 -8C-54 -5 -58 0 -59 6C-52 5 -46 2 -42 -2"
  + "C-34 4 -22 12 -4 15C18 19 47 14 57 -2Z"

const throat = "M57 -2C51 2 42 4 34 4C22 6 4 10 -12 13.4C12 20 46 15 57 -2Z"
const pleats = "M57 -2C51 2 42 4 34 4M50 4.5C40 9 26 10 14 10.5M43 9C34 13 22 14 10 14"
const flipper = "M22 6C18 16 9 26 -5 30C-3 22 3 12 10 5Z"

pub view Figure(whale: Whale) {
  <svg class="figure" viewBox="-62 -32 124 64" aria-hidden="true" style.color={whale.color}>
    if playback.singer == whale and not playback.is_waiting {
      for ring in 0..3 {
        <circle class="ring" cx="44" r="44" style.animation-delay="{ring * 600}ms"/>
      }
    }
    <g class="swimmer" style.animation-delay="{Int(whale) * -900}ms">
      <path fill="currentColor" d={body}/>
      <path class="throat" d={throat}/>
      <path class="pleats" d={pleats}/>
      <path fill="currentColor" d={flipper}/>
      <path class="shade" d={flipper}/>
      <circle class="eye" cx="33" cy="-1.5" r="1.6"/>
    </g>
  </svg>
}
