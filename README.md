# Clicks in the Flooded Forest

Swim a pink river dolphin through a drowned forest, in water that's too dark to see through. Her clicks come back slowed and in stereo: trunks knock, leaves hiss, fish chirp and mud thuds. Each echo leaves a faint mark that fades. When she reaches the main river, the sun comes up on the whole forest, the path that she threaded through it, and how little of it she heard.

It's best with headphones. All of the sound is synthesized by the page.

| To | Use |
|-|-|
| Swim, back up and turn | W, A, S and D, the arrow keys, or the stick on a touch screen |
| Turn her head | The pointer, a finger on the water, or Q and E, whichever was used last |
| Click faster or slower | 1 to 4, or the buttons. Hold Space for a buzz |
| Catch a fish | Touch it with her beak |
| Pause, or mute | Escape, or M |

Each forest grows from a number, which is kept in the address, so a link such as `?forest=1` shares it.

## A journey

"Dive in" starts a free swim, which she can't fail. "Begin a journey" starts five legs, in the title's forest and the next four numbers, with 1 after 99999.

| Leg | Full strength | Marks stop at |
|-|-|-|
| 1 | 180 s | 18 m |
| 2 | 160 s | 10 m |
| 3 | 140 s | 7 m |
| 4 | 120 s | 5 m |
| 5 | 100 s | 3 m |

- **Strength.** Every try starts at full strength, which drains with the swim's clock, and never while paused. A bump costs 5 s, and a fish restores 15 s, up to full. A hint says both on every try at leg 1. With 20 s or less, the bar warns and a heartbeat sounds.
- **The arrow.** With 20 s or less, an arrow beside her points to the nearest fish that she has heard on this try and not caught, at the place where she last heard it. It gives the distance from her neck in whole meters, rounded up. With no such fish there's no arrow, and there's never one in a free swim or on a map. It changes nothing in the swim.
- **Murk.** An echo from beyond the leg's limit leaves no mark on the water. It still sounds, and counts for the map, the trees heard, the hints and the arrow.
- **Running out.** At zero she rests, unless she reaches the river at that moment. The map then has only her path and what she heard, and she may try again without limit.
- **Times.** A leg's time is that of its successful try, rounded down to whole seconds. Leg 5 ends with the five times, their total and this browser's best total.
- **Keeping it.** The browser keeps the journey, and each leg as she arrives, if it's the one that the kept journey awaits. The title offers to continue, and asks before another journey loses a finished leg. A completed journey leaves only the best total, and a free swim changes nothing that's kept. Unreadable data counts as none. If the browser won't save, the journey plays on, and the page says so.

The pause menu and every end screen lead back to the title. M and 1 to 4 work in the pause menu too. The menu and every end screen open with the heading and all of the buttons in view, and an end screen with its map, on a sideways phone as small as 568 by 320 or 640 by 280. The menu's help and an end screen's figures may scroll.

A press that begins in an end screen's first second, or before it, does nothing there, by finger or mouse, however late it's let go. After that second, the first press works. Keys work at once, since an end screen opens with the focus on its heading.

Every button answers one tap, wherever another finger is. A finger that slides more than 15 pixels presses nothing, except on the swim's own buttons. Of two fingers on the stick, the first steers until it lifts. A thumb that's held still through a pause steers again when it moves. After an end screen, it has to be put down again.

## Hints

A hint shows for 7 s, one at a time, and doesn't linger under the pointer. While she swims, it never covers the stick, a button or the strength bar, and only its × takes a touch or the pointer from the swim. On a screen under 432 pixels high it goes along the bottom, where it may cover her, and it's left out if that screen is also under 480 wide. It goes when she reaches an end screen or the title.

## Running it

    stet run --watch    # serves it, and prints its address
    stet test --scripts # the page tests and the script need Chromium
    stet prove
    stet release        # writes the site to site/dist

It's written in Stet, and needs Node 22.15 or later. Stet's pages are experimental, and this one has only been tried in Chromium.

## The rules

Everything in the water is a disc on a flat plane, and a click is a fan of thin rays, 72° wide. Rays are followed in whole numbers, so the proofs are about exact geometry, at every centimeter along a ray.

**Proved**

The proofs are about what the game works out. That the screen shows it, the speakers play it and the browser stores it is only tested, as the table below says.

These hold in every frame of every swim. An echo counts as heard when it reaches her, by the swim's clock.

- **An echo comes from a real surface in the beam.** Its distance is where its ray first touches that thing. Its delay is the time there and back at 50 m/s, rounded down to a millisecond. That she never clicks from inside wood or mud is only tested.
- **A hidden thing returns nothing.** No echo passes through anything, and no mark is behind any part of the forest, seen from where she clicked. A silent ray has met nothing within its reach. The one exception is a leaf or a fish that lies on her brow as she clicks, which neither answers nor hides anything.
- **Each echo belongs to exactly one click.** It's heard once, before the next click, and no ray answers twice. She clicks again as soon as the last click's time is up, unless her strength has run out.
- **Marks are only made from what was heard.** Each has the direction, distance and voice of an echo that has arrived. Every echo leaves one for six seconds, though murk may hide it. The map of what she heard and the count of trees heard also go only by echoes that have arrived. A new swim starts with none of these.
- **Every echo goes into its click's sound.** Each click is sent to the speaker once, mixed with all of its own echoes and no others. Apart from the river's rumble, the only other sounds are a catch, a bump, a heartbeat, the sunrise and the title's samples. When the last two play isn't proved.
- **A faster pace has closer rays and a shorter reach.** At any pace, the rays fill the beam evenly.
- **No wood grows in the channels that are left for her to swim through.** It keeps 95 cm from the points that mark them out.
- **No single move takes her head and shoulders more than a centimeter into nearby wood or mud.** They count as a circle a meter across, and nearby means within two meters. The tip of her beak and her tail are outside that circle, and can pass through wood.
- **The sunrise picture of the whole forest is only painted once she has reached the river.**

These are about a journey.

- **Her strength drains with the clock, a bump costs 5 s, and a fish restores 15 s.** It starts full, and stays between zero and full. At zero the clock stops, and she can't move, click or catch a fish. The seconds are rounded up, and her heart beats each time that they change, from 20 down to 1. What counts as a bump or a catch is only tested, and so is that a caught fish leaves the water.
- **Murk hides just the marks from beyond the leg's limit,** and none in a free swim.
- **There's an arrow just when she's on a journey, has 20 s or less, and remembers a fish.** It takes the nearest place that she remembers. Every such place comes from a fish's echo that reached her in this swim. It's only tested that she does remember each fish that she hears, at its latest place, and forgets it once it's caught.
- **A leg counts just when she reaches the river on the journey's next leg, in that leg's forest.** It counts once, with its time rounded down, and earlier times stay as they were. Each forest's number is one more than the last, with 1 after 99999.
- **Finishing a leg adds it to the kept journey.** After the fifth, only the best total is left, and no later journey makes that worse.
- **Trying a refused save again loses no leg that another tab has saved since,** and leaves the lower best total. The refused legs are put back too, unless another journey with a finished leg is kept, or theirs may have been completed. That the page does try again is only tested.
- **A new journey can't replace one that has a finished leg, unless that one is given up.** It's only tested that the player is asked first, and that the page saves nothing but what these last three rules allow.

**Where the proofs stop, and tests take over**

| Proved up to | Only tested | By |
|-|-|-|
| A click's place and angle, and its rays in whole numbers | The sines and cosines that find her brow, aim each ray and place each mark, and the rounding to centimeters | A model in plain trigonometry, which agrees to 5 cm all the way through two forests |
| Each echo is passed to the mixer, which makes one clip of sound for a click | Its delay in the clip, the louder and earlier ear, the voice of each kind of thing, and silence from open water | Measuring the samples |
| The clip is handed to the speaker | The two channels, the speed of playback, mute, pausing, starting over, and one click at a time when the sound lags | test/speakers.mjs, which records the built page's Web Audio on a clock of its own |
| The list of marks | That the canvas draws each where and when it's heard, after a turn too, in its voice's color and fading, and leaves unheard trees and fish dark | Reading pixels |
| Strength and marks, by the table of legs | The table's numbers, the bar, that a pause stops the clock, and that the page rests or arrives when she does | The ticket's cases, a plain count of strength, and a page that's left until she rests |
| The marks within the limit | That the canvas gives away nothing beyond it, the dashed line, and that a leg's echoes and map are the same as a free swim's | Reading pixels, and swimming each leg beside a free swim |
| The place that the arrow takes | The angle and the meters, where and when the page draws them, and that the arrow changes nothing in the swim | The ticket's cases, hidden and caught fish, reading the page back, and swimming beside a twin who forgets every fish |
| The rules for what's kept | The storage itself: reloads, two tabs, unreadable data, a browser that won't save, and another tab's save after a refusal | Swimming whole legs in the page |
| The channels have no wood | That they lead to the river, clear of the banks | Generated forests, and a pilot who swims some |
| A single move | That her head and shoulders stay out of the forest's wood and mud for a whole swim | Steering at random |

The controls, an end screen's first second, the layout, the frame loop, the hints, and the map's drawing and other figures are only tested too. Fingers are emulated, and no real phone has been tried. Tests reach the map by swimming whole forests with the keys, and one swims all five legs. Nobody has yet judged the sound by ear, and no test has real speakers.

The proofs don't rule out the page stopping with an error. A few things are checked as it runs instead, such as that an echo fits in its click's sound, and that a position is within 200 meters. The proofs about sending sounds to the speaker rely on Stet's experimental model of a page.

**Settled by the owner**

- Marks follow her hearing, and not the player's speakers. So they go on while the page is muted, and run ahead of speakers that lag.
- A compass, a distance and a low rumble always tell her where the river is.
- Only a journey outlasts a reload. A swim's path and map don't.
- She brushes aside a leaf or a fish that lies on her brow, so that it neither answers nor hides anything.
- A click's wave fades out at the murk's limit, since its shadows would show where the unmarked trunks are.
- A tab that has fallen behind the kept journey says that its leg wasn't saved, and goes on to its own next one. It takes up the kept times when it finishes the awaited leg. If it never does, its total can't be the best.
- The arrow never points to a fish that she hasn't heard, and may point to a place that its fish has left.
- A crash into a narrow gap may count as two bumps.
- Beginning a journey asks only when a finished leg would be lost, so not while another tab is still swimming leg 1.
- On a phone, a paused hint may cover anything but the menu's heading and buttons.
- A hint doesn't linger under the pointer.
- High-contrast themes aren't supported.

**Where the brief was silent**

- Sound bounces once. Leaves and fish hide what's behind them as trunks do.
- An echo's delay and side are taken from where her head was when she clicked. An echo always starts before the next click, though it may still be ringing then.
- If the sound falls behind the swim, a click waits up to a tenth of a second for the last one's echoes. If it's further behind than that, as when the browser is slow to turn it on, they're cut off.
- In one step, time is taken from her strength first, and then a bump. If that leaves none, a fish at her beak isn't caught.
- The address names the forest that she's in, on a journey too, and the title's forest is the last one that she swam.
- A journey is kept as soon as it's begun, so the title can offer leg 1. Two journeys from the same first forest count as the same one.
- If another tab finishes a leg while the title is asking whether to lose the journey, it asks again. A browser has no lock on its storage, so of two saves within a few milliseconds, one may be lost.
- If the browser won't save, the tab remembers the journey until it's closed or reloaded, and tries again at the next leg or the next journey. If another tab has saved since, its finished legs stay. This tab's later legs are added to the same journey, and replace another that has no finished leg. They're dropped for another that has one, or if their own journey has been completed.
- She remembers a fish until she catches it or the try ends, though its mark fades and it may have moved within its pool. The arrow stays at her right and turns there, with the view as the compass does.
- In a pause, a hint stays beside the menu if there's room. Otherwise it moves to the top right, or on a small screen over the menu's help.
- Murk is explained on every try at leg 2. The title has an Unmute button while the sound is off, for its samples.

## Known faults

- While a button's tooltip shows, it takes a second Escape to pause.
- With a journey kept, the title's name opens partly off the screen at 1280 by 585.
- M does nothing in a Russian, Greek or Hebrew layout, and the pace keys need Shift in a French one.
- If a thumb moves the stick during a pause, and is still down when another finger chooses "Back to the title", the next swim starts with the stick tilted. She swims by herself until it's touched or she's paused.

## The code

It's all in site/src, apart from the script in test/. saved/ records the type that the browser keeps, so run `stet accept` after changing it.

| For | See |
|-|-|
| The proved rules | `things`, `rays`, `clicks`, `sonar` and `swim`, in that order |
| The journey's proved rules | `leg`, `arrow`, `journey` and `kept` |
| The world | `forest`, `dolphin`, `fish`, `journal` and `hints` |
| Sound | `sound/`, where `mix` makes one stereo clip of a click and its echoes |
| Pictures | `paint/` and `camera` |
| State and controls | `game`, `saves`, `input`, `presses` and `commands` |
| Views | `app`, `water`, `title`, `hud`, `stick`, `pause`, `arrival` and `map` |

Of Stet's own parts it uses the look, storage, viewport, icons, dialog, toasts, tabs, tooltips, shortcuts and extra/zoomable. A hint is a toast with a timer of the page's own, since the widget's stops under the pointer. The keys for swimming don't go through shortcuts, which reports presses and not which keys are held. The five times are figures like the map's others, and don't use extra/data_table, since there's nothing to sort, filter or select.
