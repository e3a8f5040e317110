// Writes down a recording, echo and all. Like a player, it isn't told the song or whose voice it is.
import { sample_rate } from "./recorder.mjs"

const frame = sample_rate / 100

// Full scale is 0 dB. A moan is near -15, and its echo near -30.
const audible = -23

export const clip = (samples, from, to) =>
  samples.subarray(Math.round(from * sample_rate), Math.round(to * sample_rate))

// How loud each hundredth of a second is.
export function decibels(samples) {
  return Array.from({ length: Math.floor(samples.length / frame) }, (_, at) => {
    const part = samples.subarray(at * frame, (at + 1) * frame)
    return 10 * Math.log10(dot(part, part) / frame)
  })
}

// When each sound starts and ends, in seconds.
export function bursts(samples) {
  const found = []
  for (const [at, level] of decibels(samples).entries()) {
    if (level < audible) continue
    if (found.length === 0 || at / 100 > found.at(-1).end + 0.08) found.push({ start: at / 100 })
    found.at(-1).end = (at + 1) / 100
  }
  return found
}

// As in "hum . arch . .", where a dot is a click.
export function transcribe(samples) {
  return bursts(samples)
    .map(({ start, end }) => (end - start < 0.05 ? "." : name_moan(clip(samples, start, end))))
    .join(" ")
}

function name_moan(moan) {
  const readings = Array.from({ length: 38 }, (_, step) => hertz_at(moan, 0.1 + 0.02 * step))

  // Where a moan passes a fifth below the last one's echo, one reading may be an octave too low.
  const has_slipped = at => [at - 1, at + 1].every(near => Math.abs(readings[near] / readings[at] - 2) < 0.2)
  const hertz = readings.map((reading, at) => (has_slipped(at) ? 2 * reading : reading))
  const pitches = hertz.map(it => 12 * Math.log2(it / hertz[0]))
  const strokes = swings(pitches, 2)
  const rattles = swings(decibels(moan).slice(10, -10), 4)
  const first_goes_up = pitches[19] > 0
  if (strokes === 0 && rattles <= 4) return "hum"
  if (strokes === 0 && rattles >= 15) return "growl"
  if (strokes === 1) return first_goes_up ? "rise" : "fall"
  if (strokes === 2) return first_goes_up ? "arch" : "dip"
  if (strokes >= 6) return "trill"
  return `(${strokes} strokes, ${rattles} rattles)`
}

// A period is the shortest lag at which the wave matches itself about as well as it ever does.
export function hertz_at(moan, progress) {
  const from = Math.floor(moan.length * progress)
  const part = lag => moan.subarray(from + lag, from + lag + frame)
  const likeness = lag => dot(part(0), part(lag)) / Math.sqrt(dot(part(lag), part(lag)))
  const likenesses = Array.from({ length: 540 }, (_, lag) => (lag < 40 ? 0 : likeness(lag)))
  const best = Math.max(...likenesses)
  const is_period = (it, lag) => it > 0.9 * best && it >= likenesses[lag + 1]
  return sample_rate / likenesses.findIndex(is_period)
}

// How many strokes up and down it takes to draw these values, leaving out any smaller than `least`.
function swings(values, least) {
  let [count, direction, low, high] = [0, 0, values[0], values[0]]
  for (const value of values) {
    low = Math.min(low, value)
    high = Math.max(high, value)
    const has_risen = direction !== 1 && value > low + least
    if (has_risen || (direction !== -1 && value < high - least)) {
      count += 1
      direction = has_risen ? 1 : -1
      low = high = value
    }
  }
  return count
}

const dot = (a, b) => a.reduce((total, sample, at) => total + sample * b[at], 0)
