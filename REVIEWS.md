# Reviews

## 2027-01-08, at 9b009db

Four bugs were found. None is in the echoes, the marks or the arrow's cases.

### What was tried

The built page was driven in Chromium, with keys, mouse and touches. Long swims ran on a stepped frame clock.

- **The proved rules.** Forest 3 was swum as leg 1 and as leg 5, and its 5,668 drawn marks were checked against the forest. Each one that wasn't a fish's was within 1 cm of a surface, none was behind a thing in the forest, and none on leg 5 was beyond 3 m. Each swim played 82 click clips for its 82 clicks.
- **The arrow.** The readings of cases 1 and 2 at 30 and 60 frames a second, case 7, the title in case 8, and the arrow's place on four phone screens.
- **Saving.** A whole journey from forest 99998 with a reload in it, two tabs, eight kinds of odd or damaged data, and storage that's full, blocked or freed again.
- **The rest.** The title, hints and pause at 18 screen sizes, pausing again and again, and a free swim of 30 minutes, which didn't slow down. On the rules alone, she swam blindly in 500 forests and followed the arrow in 40.

No other browser was tried, and nobody listened to the sound.

### Bugs, worst first

**1. After one refused save, a tab can stop saving for good, and its legs are lost.** This is rare, since it needs a second tab.

- Input: Fill the site's localStorage. In tab A, open `?forest=1` and begin a journey, which is rightly refused, then go back to the title. Free the storage. In tab B, begin a journey at `?forest=9`, and close B. In A, begin a journey again, finish legs 1 and 2, and reload.
- Right answer: "Continue: leg 3 of 5". The browser saves again, and B's journey has no leg to lose. README.md says that a journey is kept as soon as it's begun, and that a refused save is tried again at the next leg.
- What it did: A went on saying "This browser won't save the journey.", and saved neither the journey nor its legs. After the reload, it offered leg 1 of B's journey. In a run with no second tab, a refused leg was saved at the next one.

**2. On a sideways phone, a hint covers the stick, and a thumb there doesn't move her.**

- Input: On a touch screen of 667 by 331, start leg 2. While the murk hint shows, put a thumb on the upper part of the stick, at (86, 201), and hold it there.
- Right answer: She swims forward, as she does at 760 by 390, where the same push takes her 7 m in 3 s. README.md says that the stick swims her, and the tests use this size for a sideways phone.
- What it did: She was still 83 m from the river after 12 s, when that hint had gone, and her strength had fallen from 160 s to 148 s. The push also does nothing at 844 by 340, 640 by 280 and 568 by 320. At 844 by 290, the hint covers the middle of the stick too.

**3. Escape doesn't pause while a button's tooltip shows.**

- Input: Dive in, click Mute, move the pointer back to the water, and press W. Ten seconds later, press Escape. Or rest the pointer on the Pause button, and press Escape.
- Right answer: The swim pauses. README.md says that Escape pauses, and the second tooltip itself reads "Pause Esc".
- What it did: The swim went on, and it took a second Escape to pause. In the first case, "Unmute M" was still showing after the ten seconds, with the pointer far from it.

**4. In a short laptop window, the title opens with its name scrolled out of view.**

- Input: With a journey kept, open the page at 1280 by 585, about what a 1080p laptop at 150% leaves for a page.
- Right answer: The name is in view, as it is at that size with no journey kept. The ticket calls the same thing a fault on a phone.
- What it did: The top 80 of the name's 112 pixels were off the screen. At 1024 by 560, 105 were.

### For the owner to decide

- **Should the arrow let go of a place where the fish no longer is?** It goes by where a fish was last heard, as README.md says, and that can mislead a tiring player. On leg 5 in forest 23, a pilot who only followed it caught two fish. She then spent her last 20 s at "Fish 1 m", with the nearest fish 1.6 to 3.4 m away and none answering.
- **Should it point to a fish that she hasn't heard?** This is README.md's open question. Left alone on leg 5, she had no arrow with 15 s left in 28 of forests 1 to 100, though each has a pool near the start.
- **Is a crash into a narrow gap one bump or two?** Begin a journey in forest 73 and hold W. At 4.5 s she wedges between two trunks, and loses 10 s within two frames, where the hint says that a bump costs 5 s. About 1 bump in 85 came within 120 ms of another.
- **Should beginning a journey ask when another tab is swimming leg 1?** It doesn't, as no finished leg is lost. The first tab's legs then aren't saved, which it says only as each one ends.
- **Should a paused hint keep clear on phones too?** It covers the strength bar at 390 by 760, and a corner of the menu at 760 by 390.
