// Records what the page sends to its loudspeakers, and measures it. Time is counted in samples, so
// a busy machine makes a recording take longer but doesn't change what's measured.
import { until } from "./chromium.mjs";

// This runs in the page. It leaves Web Audio as it is, but for a tap just before the loudspeakers.
function tapLoudspeakers(sampleRate) {
  window.AudioContext = class extends AudioContext {
    #tap = new GainNode(this, { channelCount: 2, channelCountMode: "explicit" });

    constructor(options) {
      super({ sampleRate, ...options });
      this.#tap.connect(super.destination);
      window.tapped = this;
      this.recorder = this.audioWorklet.addModule("/recorder.js").then(() => {
        return this.#tap.connect(new AudioWorkletNode(this, "recorder", { numberOfOutputs: 0 }));
      });
    }

    get destination() {
      return this.#tap;
    }
  };
}

// The script that gives a page a tapped device, with that many samples a second.
export function device(sampleRate = 48_000) {
  return `(${tapLoudspeakers})(${sampleRate});`;
}

// The script that has the browser report a delay, which a test can change by setting `delay`.
export function delayOf(seconds) {
  return `window.delay = ${seconds};
    Object.defineProperty(AudioContext.prototype, "outputLatency", { get: () => delay, configurable: true });`;
}

// `meanwhile` is called once the recording has begun.
export async function record(page, seconds, meanwhile = () => {}) {
  await until("the page's sound is on", () => page.run(() => window.tapped?.state === "running"));
  const start = await page.run(async (seconds) => {
    const { port } = await tapped.recorder;
    port.postMessage(Math.round(seconds * tapped.sampleRate));
    const answer = () => new Promise((resolve) => (port.onmessage = ({ data }) => resolve(data)));
    const time = await answer();
    window.recording = answer();
    return time;
  }, seconds);
  await meanwhile();
  const { sampleRate, channels } = await page.run(async () => {
    const data = await recording;
    const encode = (samples) => btoa(Array.from(new Uint8Array(samples.buffer), (it) => String.fromCharCode(it)).join(""));
    return { sampleRate: tapped.sampleRate, channels: data.map(encode) };
  });
  const [left, right] = channels.map((text) => {
    return new Channel(new Float32Array(Uint8Array.from(Buffer.from(text, "base64")).buffer), sampleRate, start);
  });
  return { left, right };
}

// Records once the last touch has had time to reach the audio thread.
export async function listen(page, seconds) {
  await record(page, 0.3);
  return record(page, seconds);
}

const windowSeconds = 0.1;
const stepSeconds = 0.02;

// Near a dip, the square of the strength is a parabola. This is its lowest point, in steps from the
// middle one of three.
function lowestPoint(strengths) {
  const [before, middle, after] = strengths.map((strength) => strength ** 2);
  return (before - after) / (2 * (before - 2 * middle + after));
}

// Its times are on the device's clock, as `start` is.
class Channel {
  constructor(samples, sampleRate, start) {
    this.samples = samples;
    this.sampleRate = sampleRate;
    this.start = start;
  }

  firstSound() {
    return this.start + this.samples.findIndex((sample) => sample !== 0) / this.sampleRate;
  }

  peak() {
    return this.samples.reduce((most, sample) => Math.max(most, Math.abs(sample)), 0);
  }

  // The strength and phase, step by step, of whatever sounds within a few hertz of a note.
  trace(note) {
    const size = Math.round(windowSeconds * this.sampleRate);
    const steps = [];
    for (let from = 0; from + size <= this.samples.length; from += stepSeconds * this.sampleRate) {
      let x = 0;
      let y = 0;
      for (let i = 0; i < size; i++) {
        const tapered = this.samples[from + i] * (1 - Math.cos((2 * Math.PI * i) / size));
        const angle = (2 * Math.PI * note * (from + i)) / this.sampleRate;
        x += tapered * Math.cos(angle);
        y -= tapered * Math.sin(angle);
      }
      steps.push({ strength: (2 * Math.hypot(x, y)) / size, phase: Math.atan2(y, x) });
    }
    return steps;
  }

  loudness(note) {
    return Math.max(...this.trace(note).map((step) => step.strength));
  }

  // The exact pitch of a single tone near a note, by how fast its phase drifts from that note's.
  pitch(note) {
    const steps = this.trace(note);
    const turns = steps.slice(1).map((step, i) => (step.phase - steps[i].phase) / (2 * Math.PI));
    const drift = turns.reduce((sum, turn) => sum + turn - Math.round(turn), 0);
    return note + drift / (turns.length * stepSeconds);
  }

  // The times at which a note has fallen to its quietest, and then rises again.
  dips(note) {
    const strengths = this.trace(note).map((step) => step.strength);
    const noticeable = 0.01 * Math.max(...strengths);
    const dips = [];
    let isFalling = false;
    let turn = 0;
    strengths.forEach((strength, i) => {
      const onward = isFalling ? strengths[turn] - strength : strength - strengths[turn];
      if (onward >= 0) turn = i;
      if (onward >= -noticeable) return;
      if (isFalling) dips.push(stepSeconds * (turn + lowestPoint(strengths.slice(turn - 1, turn + 2))));
      isFalling = !isFalling;
      turn = i;
    });
    return dips.map((time) => this.start + time + windowSeconds / 2);
  }

  // This needs two dips, and is zero with fewer.
  pulsesAMinute(note) {
    const dips = this.dips(note);
    return dips.length < 2 ? 0 : (60 * (dips.length - 1)) / (dips.at(-1) - dips[0]);
  }
}
