// This runs in the page, before the page's own code. It lets Chromium's real Web Audio render to a
// tape in place of the speakers, and moves that and the frames on together. So a recording is the
// same however slow the machine is.
{
  const samplesPerMs = 64, frameMs = 50, longestMs = 8000, clickSeconds = 0.95;
  const frameSize = frameMs * samplesPerMs;
  const { resume, suspend } = OfflineAudioContext.prototype;
  const settle = () => new Promise(resolve => setTimeout(resolve));

  let context, rendering, now = 0, rendered = 0;
  let isRunning = false, wakesAt = 0, stalledUntil = 0, wakers = [], frameRequests = [];

  // For each frame, where its sound is in what's been rendered, or null if the speakers were off.
  const tape = [];

  window.requestAnimationFrame = callback => frameRequests.push(callback);

  window.AudioContext = class extends OfflineAudioContext {
    constructor() {
      super(2, longestMs * samplesPerMs, samplesPerMs * 1000);
      if (context) throw new Error("the page made a second AudioContext");
      context = this;
    }

    get state() { return isRunning ? "running" : "suspended"; }
    async suspend() { isRunning = false; }

    async resume() {
      if (now < wakesAt) await new Promise(wake => wakers.push(wake));
      isRunning = true;
    }
  };

  async function renderFrame() {
    const isPlaying = isRunning && now >= stalledUntil;
    tape.push(isPlaying ? rendered : null);
    if (!isPlaying) return;
    rendered += frameSize;

    // The time is rounded up to a block of samples, so ask for one just short of the block's end.
    const stopped = suspend.call(context, (rendered - 1) / context.sampleRate);
    if (rendering) resume.call(context); else rendering = context.startRendering();
    await stopped;
  }

  async function drawFrame() {
    await settle();
    for (const callback of frameRequests.splice(0)) callback(now);
    await settle();
  }

  // As in a page test, a step is followed by a frame that takes no time.
  const person = {
    async click(label) {
      const buttons = [...document.querySelectorAll("button")];
      buttons.find(button => (button.ariaLabel ?? button.textContent) === label).click();
      await drawFrame();
    },

    async holdKey(key) {
      const event = { key, code: `Key${key.toUpperCase()}`, bubbles: true };
      document.querySelector("main").dispatchEvent(new KeyboardEvent("keydown", event));
      await drawFrame();
    },

    async wait(ms) {
      for (const end = now + ms; now < end;) {
        await renderFrame();
        now += frameMs;
        if (now >= wakesAt) for (const wake of wakers.splice(0)) wake();
        await drawFrame();
      }
    },

    // The browser takes this long to turn the sound on, as it may with wireless headphones.
    delaySpeakers(ms) { wakesAt = now + ms; },

    // The sound falls this far behind the frames, with no sign of it but its clock. That happens
    // when the speakers stall, or when a frame's code runs late.
    stallSpeakers(ms) { stalledUntil = now + ms; },

    // In place of its own sound, the nth click holds a level of 2^n for `ms`, and is then silent. So
    // the tape says which clicks are sounding at any moment.
    labelClicks(ms) {
      const { copyToChannel } = AudioBuffer.prototype;
      let count = 0;
      AudioBuffer.prototype.copyToChannel = function (samples, channel) {
        const isClick = this.duration === clickSeconds;
        if (isClick && channel === 0) count++;
        const label = samples.map((_, i) => (i < ms * this.sampleRate / 1000 ? 2 ** count : 0));
        copyToChannel.call(this, isClick ? label : samples, channel);
      };
    },
  };

  window.record = async steps => {
    while (!document.querySelector("button")) await drawFrame();
    await drawFrame();
    await drawFrame();
    await steps(person);
    resume.call(context);
    const sound = await rendering;
    const silence = new Float32Array(frameSize);
    const [left, right] = [0, 1].map(channel => tape.flatMap(from => [
      ...(from === null ? silence : sound.getChannelData(channel).subarray(from, from + frameSize)),
    ]));

    return { left, right };
  };
}
