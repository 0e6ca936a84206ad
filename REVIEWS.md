# Reviews

## 2027-01-08, at 9b009db

Four bugs were found. None is in the echoes, the marks or the arrow's cases.

### What was tried

The built page was driven in Chromium, with keys, mouse and touches. Long swims ran on a stepped frame clock.

- **The proved rules.** Forest 3 was swum as leg 1 and as leg 5, and its 5,668 drawn marks were checked against the forest. Each one that wasn't a fish's was within 1 cm of a surface, none was behind a thing in the forest, and none on leg 5 was beyond 3 m. Each swim played 82 click clips for its 82 clicks.
- **The arrow.** The readings of cases 1 and 2 at 30 and 60 frames a second, case 7, the title in case 8, and the arrow's place on four phone screens.
- **Saving.** A whole journey from forest 99998 with a reload in it, two tabs, eight kinds of odd or damaged data, and storage that's full, blocked or freed again.
- **The rest.** The title, hints and pause at 18 screen sizes, pausing again and again, and a free swim of 30 minutes, which didn't slow down. On the rules alone, she swam blindly in 500 forests and followed the arrow in 40.

No other browser was tried, and nobody listened to the sound.

### Bugs, worst first

**1. After one refused save, a tab can stop saving for good, and its legs are lost.** This is rare, since it needs a second tab.

- Input: Fill the site's localStorage. In tab A, open `?forest=1` and begin a journey, which is rightly refused, then go back to the title. Free the storage. In tab B, begin a journey at `?forest=9`, and close B. In A, begin a journey again, finish legs 1 and 2, and reload.
- Right answer: "Continue: leg 3 of 5". The browser saves again, and B's journey has no leg to lose. README.md says that a journey is kept as soon as it's begun, and that a refused save is tried again at the next leg.
- What it did: A went on saying "This browser won't save the journey.", and saved neither the journey nor its legs. After the reload, it offered leg 1 of B's journey. In a run with no second tab, a refused leg was saved at the next one.

**2. On a sideways phone, a hint covers the stick, and a thumb there doesn't move her.**

- Input: On a touch screen of 667 by 331, start leg 2. While the murk hint shows, put a thumb on the upper part of the stick, at (86, 201), and hold it there.
- Right answer: She swims forward, as she does at 760 by 390, where the same push takes her 7 m in 3 s. README.md says that the stick swims her, and the tests use this size for a sideways phone.
- What it did: She was still 83 m from the river after 12 s, when that hint had gone, and her strength had fallen from 160 s to 148 s. The push also does nothing at 844 by 340, 640 by 280 and 568 by 320. At 844 by 290, the hint covers the middle of the stick too.

**3. Escape doesn't pause while a button's tooltip shows.**

- Input: Dive in, click Mute, move the pointer back to the water, and press W. Ten seconds later, press Escape. Or rest the pointer on the Pause button, and press Escape.
- Right answer: The swim pauses. README.md says that Escape pauses, and the second tooltip itself reads "Pause Esc".
- What it did: The swim went on, and it took a second Escape to pause. In the first case, "Unmute M" was still showing after the ten seconds, with the pointer far from it.

**4. In a short laptop window, the title opens with its name scrolled out of view.**

- Input: With a journey kept, open the page at 1280 by 585, about what a 1080p laptop at 150% leaves for a page.
- Right answer: The name is in view, as it is at that size with no journey kept. The ticket calls the same thing a fault on a phone.
- What it did: The top 80 of the name's 112 pixels were off the screen. At 1024 by 560, 105 were.

### For the owner to decide

- **Should the arrow let go of a place where the fish no longer is?** It goes by where a fish was last heard, as README.md says, and that can mislead a tiring player. On leg 5 in forest 23, a pilot who only followed it caught two fish. She then spent her last 20 s at "Fish 1 m", with the nearest fish 1.6 to 3.4 m away and none answering.
- **Should it point to a fish that she hasn't heard?** This is README.md's open question. Left alone on leg 5, she had no arrow with 15 s left in 28 of forests 1 to 100, though each has a pool near the start.
- **Is a crash into a narrow gap one bump or two?** Begin a journey in forest 73 and hold W. At 4.5 s she wedges between two trunks, and loses 10 s within two frames, where the hint says that a bump costs 5 s. About 1 bump in 85 came within 120 ms of another.
- **Should beginning a journey ask when another tab is swimming leg 1?** It doesn't, as no finished leg is lost. The first tab's legs then aren't saved, which it says only as each one ends.
- **Should a paused hint keep clear on phones too?** It covers the strength bar at 390 by 760, and a corner of the menu at 760 by 390.

## 2027-01-08, a second review, at 0ea2293

Five more bugs were found, all in the controls and the layout. The code is the same as in the review above, so its four still stand.

### What was tried

This review looked where the last one didn't. The built page was driven in Chromium, and long swims ran on a stepped frame clock.

- **The end screens.** The map at nine sizes, its two layers, zooming, sharing, swimming again, resting, reduced motion, and a press just as she arrives.
- **The controls.** Two fingers at once, a finger that lifts during a pause, other keyboard layouts, and a double press on "Begin a journey" at 16 sizes, which never lost the kept one.
- **The address.** Nine odd links, the page served from a subfolder, and the browser's Back button in a leg and after the kept journey had changed.
- **Sound on the real clock.** At each pace, and again with the processor slowed four times, no click waited for another or cut one off.
- **The ticket.** Case 6 holds. Cases 3 to 5 need open water, and were again left to the tests.
- **The forests,** on the rules alone. A pilot reached the river in each of 6,000, within 52 s. In 3,900 blind swims, at 60 to 250 frames a second, she was never wedged so that she couldn't move.

No other browser or real phone was tried, and nobody listened to the sound.

### Bugs, worst first

**1. A tap that's meant for Buzz as she arrives throws away the map, or the journey's times, unseen.**

- Input: On a touch screen of 390 by 760, continue at leg 5 in forest 5 and swim to the river. Tap Buzz, at (313, 724), just as she arrives or up to 0.3 s after.
- Right answer: "Her journey is over", with the map and the five times. SPEC.md says that reaching the river reveals the forest and her path, and README.md that leg 5 ends with the times. The player was pressing Buzz, and couldn't yet see another button there.
- What it did: It went to the title. The tap pressed "Back to the title", on an end screen that was only 1% to 22% faded in. The best total was saved, but the map and the times can't be got back. In a free swim the same tap started a new forest, and on leg 1 it started leg 2, with her strength draining. A mouse at 1280 by 800 did all three too.

**2. The pause menu's buttons are dead while a thumb is on the stick.**

- Input: On a touch screen of 390 by 760, dive in and hold the stick. Tap Pause with the other thumb, and then "Swim on". Or, at 760 by 390, pause first, put a thumb on the stick to be ready, and tap "Swim on".
- Right answer: The swim goes on, as it does with one finger. Pause itself works with the stick held, since 1b635e6 mended this fault for the swim's own buttons.
- What it did: The menu stayed open. A second tap did nothing either, and nor did "Start over" or "Back to the title".

**3. A second finger that brushes the stick stops her, though the thumb is still pushing.**

- Input: At 390 by 760, dive into forest 1 and hold the stick forward. Touch the stick with another finger and lift it at once. Keep pushing with the first.
- Right answer: She swims on, as README.md says that the stick swims her.
- What it did: She stopped 82 m from the river, and was still there after 3 s more of pushing and moving the thumb.

**4. On a sideways phone, an end screen opens with its buttons off the screen.**

- Input: On a touch screen of 844 by 290, 640 by 280 or 568 by 320, finish leg 1.
- Right answer: "Next forest" is in view, as it is at 760 by 390. The ticket calls it a fault when the title doesn't fit such a phone.
- What it did: "Next forest" was wholly below the screen until the page was scrolled. At 667 by 331, which the tests use for a sideways phone, only 20 of its 44 pixels showed. The pause menu doesn't fit either, and opens with its heading scrolled out of view even at 760 by 390.

**5. M doesn't mute with a Russian, Greek or Hebrew keyboard layout.**

- Input: Dive in, and press the key marked M, which sends the code `KeyM` with "ь", "μ" or "צ".
- Right answer: The sound goes off, as README.md and the pause menu say. W does swim her in the Russian layout.
- What it did: Nothing. Likewise, on a French keyboard the pace keys do nothing without Shift.

### For the owner to decide

- **Should a hint stay while the pointer rests on it?** The pointer aims her head, so it may well be left there. On leg 1 at 1280 by 800, with the pointer at (200, 160), the first hint was still up after 30 s, with two more stacked over the water that she was facing. They're meant to come one at a time.
- **Should the page support high-contrast themes?** With forced colors and a light theme, the water is white, the marks and the dashed line are faint, and the strength bar is invisible, though its number shows.
