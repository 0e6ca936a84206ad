# Clicks in the Flooded Forest

This is a game in a web page. You swim a pink river dolphin through a drowned forest, in water that's too dark to see through, and find the way by her echoes. They come back slowed and in stereo: trunks knock, leaves hiss, fish chirp and mud thuds. When she reaches the main river, the sun comes up on the whole forest and the path that she threaded through it.

It's best with headphones. The page synthesizes all of its sound.

## Running it

You need Stet, and Node 22.15 or later. From the top of a fresh checkout, run:

    stet run --watch

Open <http://127.0.0.1:8080/?forest=1>, and choose "Dive in". She starts in forest 1, and the top of the screen reads "83 m to the river". Hold W to swim toward it.

| To | Use |
|-|-|
| Swim, back up and turn | W, A, S and D, the arrow keys, or the stick on a touch screen |
| Turn her head | The pointer, a finger on the water, or Q and E, whichever was used last |
| Click faster or slower | 1 to 4, or the buttons. Hold Space for a buzz |
| Catch a fish | Touch it with her beak |
| Pause, or mute | Escape, or M |

These commands check the game and release it. The tests need Chromium, and take about twelve minutes.

    stet prove          # proves the claims
    stet test --scripts # runs the tests
    stet release        # writes the site to site/dist

## What is proved, and what is only tested

Stet proves the main rules for echoes, marks, strength, murk, the arrow and saving, so they hold for every swim, in every frame. Each subject below says which of its rules are proved, and where in the code their claims are.

The proofs are about what the game works out. It's only tested that the screen shows it, the speakers play it and the browser stores it. The tests do that by reading pixels, recording the page's audio and swimming whole forests. The frame loop and the controls are only tested too.

The proofs don't rule out the page stopping with an error. A few things are checked as it runs, such as that an echo fits in its click's sound, and that a position is within 200 meters. Stet's pages are experimental, and so is the model of a page that the proofs about sound rely on.

The game has only been tried in Chromium, with emulated fingers and no real phone or speakers. Nobody has yet judged the sound by ear.

## The rules

### The forest

Each forest grows from a number, and everything in its water is a disc on a flat plane. The address names the forest that she's in, on a journey too, so a link shares it. The title's forest is the last one that she swam. A compass, a distance and a low rumble always tell her where the river is.

These are proved, in `Forest` and `Dolphin.swim`:

- No wood grows within 95 cm of the points that mark out the channels, which are left for her to swim through.
- No single move takes her head and shoulders more than a centimeter into wood or mud that's within two meters. They count as a circle a meter across. The tip of her beak and her tail are outside it, and can pass through wood.

It's only tested that the channels lead to the river, clear of the banks, and that she stays out of wood and mud for a whole swim, and so never clicks from inside them.

### Clicks and echoes

A click is a fan of thin rays, 72° wide, and its sound bounces once. An echo's delay and side are taken from where her head was when she clicked. It counts as heard when it reaches her, by the swim's clock.

These are proved, in `Swim.advance`, `Sonar.listen`, clicks.stet and rays.stet:

- An echo comes from a real surface in the beam. Its distance is where its ray first touches that thing, and its delay is the time there and back at 50 m/s, rounded down to a millisecond.
- A hidden thing returns nothing, and leaves and fish hide things as trunks do. A silent ray has met nothing within its reach. The one exception is a leaf or a fish that lies on her brow as she clicks, which neither answers nor hides anything.
- Each echo belongs to exactly one click. It's heard once, before the next click, though it may still be ringing then. No ray answers twice.
- She clicks again as soon as the last click's time is up, unless her strength has run out.
- A faster pace has closer rays and a shorter reach. At any pace, the rays fill the beam evenly.

The proofs follow each ray in whole numbers, at every centimeter. The sines, cosines and rounding that find her brow, aim a ray and place a mark are only tested, against plain trigonometry, which agrees to 5 cm.

### Marks and the map

These are proved, in `Swim`, `Swim.through`, `Swim.advance`, `Sonar.listen` and `daylight.paint`:

- Marks are only made from what was heard. Each has the direction, distance and voice of an echo that has arrived, and every echo leaves one for six seconds, though murk may hide it.
- No mark is behind any part of the forest, seen from where she clicked, apart from a leaf on her brow.
- The map of what she heard, and the count of trees heard, go only by echoes that have arrived. A new swim starts with no marks, map or count.
- The picture of the whole forest is only painted once she has reached the river.

It's only tested that a mark is drawn where and when it's heard, in its voice's color and fading, and that unheard things stay dark. So are the map's drawing and its other figures. Marks follow her hearing and not the player's speakers, so they go on while the page is muted, and run ahead of speakers that lag.

### Sound

These are proved, in `scene.play`, soundtrack.stet and app.stet:

- Each click is sent to the speaker once, mixed with all of its own echoes and no others.
- Apart from the river's rumble, the only other sounds are a catch, a bump, a heartbeat, the sunrise and the title's samples.

When the sunrise and the samples play isn't proved. Each echo's delay, side and voice within its click's sound are only tested, and so are muting, pausing and starting over. So is this rule: if the sound falls behind the swim, a click waits up to a tenth of a second for the last one's echoes, and cuts them off if it would have to wait longer.

### A journey

"Dive in" starts a free swim, which she can't fail. "Begin a journey" starts five legs, the first in the title's forest. Leg 5 ends with the five times, their total and this browser's best total. That screen, and the numbers in this table, are only tested.

| Leg | Full strength | Marks stop at |
|-|-|-|
| 1 | 180 s | 18 m |
| 2 | 160 s | 10 m |
| 3 | 140 s | 7 m |
| 4 | 120 s | 5 m |
| 5 | 100 s | 3 m |

These are proved, in journey.stet:

- Each leg's forest has the number after the last one's, with 1 after 99999.
- A leg counts just when she reaches the river on the journey's next leg, in that leg's forest. It counts once, with the time of that try rounded down to whole seconds, and earlier times stay as they were.

### Strength

These are proved, in `Swim.through`, `Swim.advance`, `Swim.move` and leg.stet:

- Every try at a leg starts at full strength, which drains with the swim's clock. A bump costs 5 s and a fish restores 15 s, but it stays between zero and full.
- In one step, time is taken first, and then a bump. If that leaves none, a fish at her beak isn't caught.
- At zero the clock stops, and she can't move, click or catch a fish.
- The seconds are rounded up, and her heart beats each time that they change, from 20 down to 1.

These are only tested:

- A hard knock counts as a bump, and a crash into a narrow gap may count as two. A fish that her beak touches is caught, and leaves the water.
- A pause stops the clock. With 20 s or less, the bar warns.
- At zero she rests, unless she reaches the river at that moment. The map then has only her path and what she heard, and she may try again without limit.

### Murk

It's proved, in `Swim.sight`, that murk hides just the marks from beyond the leg's limit, and none in a free swim.

These are only tested:

- An echo from beyond the limit still sounds, and counts for the map, the trees heard, the hints and the arrow.
- A dashed line shows the limit. A click's wave fades out there, since its shadows would show where the unmarked trunks are.

### The arrow

These are proved, in `Arrow.of` and `Swim.advance`:

- An arrow points to a fish just when she's on a journey, has 20 s or less, and remembers one.
- It takes the nearest place that she remembers, and every such place comes from a fish's echo that reached her on this try.

These are only tested:

- She remembers each fish where she last heard it, until she catches it or the try ends. So the arrow may point to a place that its fish has left.
- The arrow stays at her right, and turns with the view as the compass does. It gives the distance from her neck in whole meters, rounded up.
- It never shows on a map, and changes nothing in the swim.

### Saving

The browser keeps one journey and the best total, which all of its tabs share. A swim's path and map don't outlast a reload. Two journeys from the same first forest count as the same one.

These are proved, in kept.stet:

- Finishing the leg that the kept journey awaits adds it to that journey. After the fifth, only the best total is left, and no later journey makes that worse.
- A new journey can't replace one that has a finished leg, unless that one is given up.
- When a refused save is tried again, every leg that another tab has saved since stays, and so does the lower best total. This tab's later legs are added to the same journey, or replace one with no finished leg, unless their own may have been completed.

These are only tested:

- The page saves nothing but what those three rules allow, and a free swim saves nothing. Unreadable data counts as none.
- A journey is kept as soon as it's begun, and the title offers to continue it.
- Beginning a journey asks first only if a finished leg would be lost, so not while another tab is still swimming leg 1. If another tab finishes a leg while it's asking, it asks again.
- A tab that has fallen behind the kept journey says that its leg wasn't saved, and goes on to its own next one. It takes up the kept times when it finishes the awaited leg. If it never does, its total can't be the best.
- If the browser won't save, the page says so, and the journey plays on. The tab remembers it until it's closed or reloaded, and tries again at the next leg or the next journey. Legs that can't then be put back are dropped.

A browser has no lock on its storage, so of two saves within a few milliseconds, one may be lost.

### Hints

These are only tested:

- Most hints are given once. One about strength comes on every try at leg 1, and one about murk on every try at leg 2.
- A hint shows for 7 s, one at a time, even in a pause or under the pointer. The next waits for 7 s of swimming. A hint goes when she reaches an end screen or the title.
- While she swims, a hint never covers the stick, a button or the strength bar, and only its × takes a touch or the pointer from the swim.
- On a screen under 432 pixels high it goes along the bottom, where it may cover her. It's left out if that screen is also under 480 wide.
- In a pause, it stays beside the menu if there's room. Otherwise it moves to the top right, or on a small screen over the menu's help. On a phone it may cover anything but the menu's heading and buttons.

### The title, the pause menu and the end screens

These are only tested:

- The pause menu and every end screen lead back to the title. M and 1 to 4 work in the pause menu too, and the title has an Unmute button while the sound is off.
- The menu and every end screen open with the heading and all of the buttons in view, and an end screen with its map, on a sideways phone as small as 568 by 320 or 640 by 280. The menu's help and an end screen's figures may scroll.

High-contrast themes aren't supported.

### Presses and fingers

These are only tested:

- A press that begins in an end screen's first second, or before it, does nothing there, by finger or mouse, however late it's let go. After that second, the first press works. Keys work at once, since an end screen opens with the focus on its heading.
- Every button answers one tap, wherever another finger is. A finger that slides more than 15 pixels presses nothing, except on the swim's own buttons.
- Of two fingers on the stick, the first steers until it lifts.
- A thumb that's held still on the stick through a pause steers again when it moves. After an end screen, it has to be put down again.

## Known faults

- While a button's tooltip shows, it takes a second Escape to pause.
- With a journey kept, the title's name opens partly off the screen at 1280 by 585.
- M does nothing in a Russian, Greek or Hebrew layout, and the pace keys need Shift in a French one.
- If a thumb moves the stick during a pause, and is still down when another finger chooses "Back to the title", the next swim starts with the stick tilted. She swims by herself until it's touched or she's paused.

## The code

The game is in site/src, and a subject's tests are in the .tests file of its name. The tests share helpers/, apart from a few helpers that have to be in swim.tests. test/speakers.mjs records the built page's audio. saved/ records the type that the browser keeps, so run `stet accept` after changing it.

| For | See |
|-|-|
| The proved rules of a swim | `things`, `rays`, `clicks`, `sonar` and `swim`, in that order. `swim/` has its parts |
| The proved rules of a journey | `leg`, `arrow`, `journey` and `kept` |
| The world | `forest`, `dolphin`, `fish` and `journal` |
| Sound | `sound/`, where `mix` makes one stereo clip of a click and its echoes |
| Pictures | `paint/` and `camera` |
| Which screen shows, the swim that's on it, and its address | `game`, `scene` and `address` |
| This tab's journey, and the browser's | `progress` and `saves` |
| Controls | `input`, `commands` and `presses/` |
| Hints | `hints/` |
| Views | `app`, `water`, `title`, `hud`, `stick`, `pause`, `arrival` and `map` |

Of Stet's own parts, the page uses the look, storage, viewport, icons, dialog, toasts, tabs, tooltips, shortcuts and extra/zoomable. A hint is a toast with a timer of the page's own, since the widget's stops under the pointer. The keys for swimming don't go through shortcuts, which reports presses and not which keys are held. The five times don't use extra/data_table, since there's nothing to sort, filter or select.
