#!/usr/bin/env node
// Listens to what the built page sends to the speakers. The page tests stop at the Speaker port, so
// this is the only check of sound/speaker.stet.
import assert from "node:assert/strict";
import fs from "node:fs";
import { after, test } from "node:test";
import { startChromium } from "./helpers/chromium.mjs";

const samplesPerMs = 64;
const recorder = fs.readFileSync(new URL("helpers/recorder.js", import.meta.url), "utf8");
const chromium = await startChromium();
after(() => chromium.stop());

// `steps` runs in the page, so it can't use anything from this file.
const record = steps => chromium.evaluate("/?forest=1", recorder, `record(${steps})`);

const part = (ear, fromMs, toMs = Infinity) => ear.slice(fromMs * samplesPerMs, toMs * samplesPerMs);
const peak = ear => ear.reduce((most, sample) => Math.max(most, Math.abs(sample)), 0);
const difference = (a, b) => a.map((sample, i) => sample - b[i]);

// The change from each sample to the next, which leaves little of the river's low rumble.
const treble = ear => ear.map((sample, i) => sample - (ear[i - 1] ?? 0));

// The whole milliseconds at which the ear passes `level`, after 10 ms below it.
function starts(ear, level) {
  const times = [];
  let last = -Infinity;
  ear.forEach((sample, i) => {
    if (Math.abs(sample) <= level) return;
    if (i - last > 10 * samplesPerMs) times.push(Math.floor(i / samplesPerMs));
    last = i;
  });

  return times;
}

// In treble, her click reaches 0.09, and no echo at the start of this forest passes 0.05.
const clicks = ear => starts(treble(ear), 0.065);

// A swim with no interruptions, to compare the others with.
const recordUnbroken = () => record(async person => {
  await person.click("Dive in");
  await person.wait(1500);
});

// The title's samples have a thing 4 m off to the left, and another 8 m off to the right.
for (const label of ["Trunks knock", "Leaves hiss", "Fish chirp", "Mud thuds"]) {
  test(`"${label}" is heard on the left after 160 ms, and on the right after 320`, async () => {
    const { left, right } = await record(`async person => {
      await person.click("${label}");
      await person.wait(1500);
    }`);

    assert.equal(starts(left, 0)[0], 0);
    assert.equal(peak(part(left, 10, 159)) + peak(part(right, 10, 159)), 0);
    assert.equal(starts(part(left, 10), 0)[0] + 10, 160);
    assert(peak(part(left, 160, 300)) > Math.max(0.05, 2 * peak(part(right, 160, 300))));
    assert(peak(part(right, 300, 319)) < 0.01 && peak(part(right, 319, 335)) > 0.03);
    assert(peak(part(right, 320, 500)) > 2 * peak(part(left, 320, 500)));
    assert.equal(peak(part(left, 550)) + peak(part(right, 550)), 0);
  });
}

test("each click sounds in the frame that sends it, except while she's muted", async () => {
  const { left, right } = await record(async person => {
    await person.click("Dive in");
    await person.wait(1100);
    await person.click("Mute");
    await person.wait(500);
    await person.click("Pause");
    await person.click("Start over");
    await person.wait(700);
    await person.click("Unmute");
    await person.wait(1000);
  });

  for (const ear of [left, right]) {
    assert.deepEqual(clicks(ear), [0, 500, 1000, 2600, 3100]);
    assert(peak(part(ear, 1200, 2300)) < 0.0001);
  }
});

test("after a pause, the echoes that were on their way go on from where they were", async () => {
  const unbroken = await recordUnbroken();
  const paused = await record(async person => {
    await person.click("Dive in");
    await person.wait(600);
    await person.click("Pause");
    await person.wait(1000);
    await person.click("Swim on");
    await person.wait(900);
  });

  for (const ear of ["left", "right"]) {
    assert.equal(peak(part(paused[ear], 600, 1600)), 0);
    assert(peak(part(unbroken[ear], 600, 1000)) > 0.05);
    assert.equal(peak(difference(part(paused[ear], 1600), part(unbroken[ear], 600))), 0);
  }
});

// Two recordings have the same clicks and echoes. In treble, those reach 0.02 or more in each ear,
// and the river, which may differ, stays far below that.
function assertSameEchoes(heard, expected) {
  assert.equal(heard.length, expected.length);
  const off = peak(treble(difference(heard, expected)).slice(1));
  assert(off < 0.005, `they differ by ${off}`);
}

test("no echo of the last swim is heard after starting over", async () => {
  const unbroken = await recordUnbroken();
  const again = await record(async person => {
    await person.click("Dive in");
    await person.wait(550);
    await person.click("Pause");
    await person.click("Start over");
    await person.wait(1500);
  });

  for (const ear of ["left", "right"]) assertSameEchoes(part(again[ear], 550), unbroken[ear]);
});

test("the swim's echoes and the river die away behind the title", async () => {
  const { left, right } = await record(async person => {
    await person.click("Dive in");
    await person.wait(2050);
    await person.click("Pause");
    await person.click("Back to the title");
    await person.wait(4000);
  });

  for (const ear of [left, right]) {
    assert(peak(treble(part(ear, 2050)).slice(1)) < 0.005);
    assert(peak(part(ear, 2050, 2200)) > 0.005 && peak(part(ear, 5500)) < 0.0001);
  }
});

test("if the sound is slow to start, no echo is heard after a later click than its own", async () => {
  const unbroken = await recordUnbroken();
  const late = await record(async person => {
    person.delaySpeakers(750);
    await person.click("Dive in");
    await person.wait(1500);
  });

  for (const ear of ["left", "right"]) {
    assertSameEchoes(part(late[ear], 750, 1000), part(unbroken[ear], 500, 750));
    assertSameEchoes(part(late[ear], 1000), part(unbroken[ear], 1000));
  }
});

// At the start of this forest, each click's last echo comes after 477 to 479 ms.
test("a click that sounds a little late is heard out, and the next ones catch up", async () => {
  const unbroken = await recordUnbroken();
  const late = await record(async person => {
    await person.click("Dive in");
    person.stallSpeakers(50);
    await person.wait(2600);
  });

  for (const ear of ["left", "right"]) {
    assertSameEchoes(part(late[ear], 50, 530), part(unbroken[ear], 0, 480));
    assert.deepEqual(clicks(late[ear]).slice(4), [2000, 2500]);
  }
});

test("if the sound is slow to come back after a pause, the held echoes don't follow the next click", async () => {
  const unbroken = await recordUnbroken();
  const late = await record(async person => {
    await person.click("Dive in");
    await person.wait(600);
    await person.click("Pause");
    person.delaySpeakers(300);
    await person.click("Swim on");
    await person.wait(900);
  });

  // No echo rings for more than 180 ms.
  for (const ear of ["left", "right"]) {
    assertSameEchoes(part(late[ear], 1180), part(unbroken[ear], 1180));
  }
});

test("one sample's echoes don't follow the click of another", async () => {
  const alone = await record(async person => {
    await person.click("Mud thuds");
    await person.wait(600);
  });

  const second = await record(async person => {
    await person.click("Fish chirp");
    await person.wait(100);
    await person.click("Mud thuds");
    await person.wait(600);
  });

  for (const ear of ["left", "right"]) assertSameEchoes(part(second[ear], 100), alone[ear]);
});

// A few seconds of pauses, stalls and slow starts, as the code for a person's steps.
function drawTrouble(seed) {
  const below = limit => (seed = (seed * 48271) % 2147483647) % limit;
  const time = mostMs => 50 * (1 + below(mostMs / 50));
  const steps = [`person.delaySpeakers(${below(2) * time(800)})`, `await person.click("Dive in")`];
  for (let i = 0; i < 10; i++) {
    if (below(3) > 0) {
      steps.push(`person.stallSpeakers(${time(below(2) ? 100 : 600)})`);
    } else {
      steps.push(`await person.click("Pause")`, `person.delaySpeakers(${time(600)})`);
      steps.push(`await person.click("${below(4) ? "Swim on" : "Start over"}")`);
    }

    steps.push(`await person.wait(${time(600)})`);
  }

  return steps.join(";\n");
}

for (let seed = 1; seed <= 5; seed++) {
  test(`however the sound lags, one click is heard at a time, and in order (${seed})`, async () => {
    const { left } = await record(`async person => {
      person.labelClicks(477);
      ${drawTrouble(seed)};
      await person.wait(2000);
    }`);

    // How long each click was heard, in milliseconds.
    const heard = new Map();
    for (let ms = 0, latest = 0; ms < left.length / samplesPerMs; ms++) {
      const level = Math.round(left[(ms + 0.5) * samplesPerMs]);
      if (level === 0) continue;
      const click = Math.log2(level);
      assert(Number.isInteger(click) && click >= latest, `clicks ${level.toString(2)} at ${ms} ms`);
      heard.set(click, (heard.get(click) ?? 0) + 1);
      latest = click;
    }

    // Once the trouble is over, none is left out or cut short. The tape ends during the last.
    const last = Math.max(...heard.keys());
    assert.deepEqual([heard.get(last - 2), heard.get(last - 1)], [477, 477]);
  });
}

test("when she looks to the right, the river rumbles in her left ear", async () => {
  const { left, right } = await record(async person => {
    await person.click("Dive in");
    await person.holdKey("e");
    await person.wait(3000);
  });

  // Echoes come and go, so the quieter moments are the river's.
  function rumble(ear) {
    const levels = Array.from({ length: 100 }, (_, i) => peak(part(ear, 1000 + i * 20, 1020 + i * 20)));
    return levels.sort((a, b) => a - b)[20];
  }

  assert(rumble(left) > Math.max(0.005, 2 * rumble(right)));
});
