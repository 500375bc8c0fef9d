// Runs on the audio thread. Asked for a number of frames, it answers with the time of the next one
// as it begins, and then with that many.
registerProcessor("recorder", class extends AudioWorkletProcessor {
  constructor() {
    super();
    this.port.onmessage = ({ data: frames }) => {
      this.channels = [new Float32Array(frames), new Float32Array(frames)];
      this.filled = 0;
    };
  }

  process([input]) {
    if (!this.channels) return true;
    if (this.filled === 0) this.port.postMessage(currentTime);
    const room = this.channels[0].length - this.filled;
    // An input with nothing playing into it has no channels, which leaves silence.
    input.forEach((block, side) => this.channels[side].set(block.subarray(0, room), this.filled));
    this.filled += 128;
    if (room <= 128) {
      this.port.postMessage(this.channels);
      this.channels = null;
    }
    return true;
  }
});
