# Clicks in the Flooded Forest

Swim a pink river dolphin through a drowned forest, in water that's too dark to see through. Her clicks come back slowed and in stereo: trunks knock, leaves hiss, fish chirp and mud thuds. Each echo leaves a faint mark that fades. When she reaches the main river, the sun comes up on the whole forest, the path that she threaded through it, and how little of it she heard.

It's best with headphones. All of the sound is synthesized by the page.

| To | Use |
|-|-|
| Swim, back up and turn | W, A, S and D, the arrow keys, or the stick on a touch screen |
| Turn her head | The pointer, a finger on the water, or Q and E |
| Click faster or slower | 1 to 4, or the buttons. Hold Space for a buzz |
| Catch a fish | Touch it with her beak |
| Pause, or mute | Escape, or M |

Each forest grows from a number, which is kept in the address, so a link such as `?forest=1` shares it.

## Running it

    stet run --watch    # serves it, and prints its address
    stet test           # the page tests need Chromium
    stet prove
    stet release        # writes the site to site/dist

It's written in Stet, and needs Node 22.15 or later. Stet's pages are experimental, and this one has only been tried in Chromium.

## The rules

Everything in the water is a disc on a flat plane, and a click is a fan of thin rays, 72° wide. Rays are followed in whole numbers, so the proofs are about exact geometry, at every centimeter along a ray.

**Proved**

- **An echo comes from a real surface in the beam.** Its ray is in its source at the echo's distance, and not at any centimeter before. Its delay is the time there and back at 50 m/s, rounded down to a millisecond.
- **A hidden thing returns nothing.** An echo's ray passes through nothing else on its way. And a ray that brings back no echo has met nothing within its reach.
- **Each echo belongs to exactly one click.** Every echo in the water is from the latest click, and is heard once, before the next click can be sent. That holds however the pace changes.
- **Marks are only made from what was heard.** Each has the click, bearing and distance of an echo that has already arrived. Every echo leaves one, and it's gone six seconds later.
- **A faster pace has closer rays and a shorter reach.**

**Only tested**

- That a click leaves from her brow, the way that her head points, and that its angles turn into the right rays. That takes sines and cosines.
- That the sound follows the echoes: the delay, the louder and earlier ear, the pitch of each kind of thing, and silence from open water. The tests measure the samples, and nobody has yet judged the sound by ear.
- That the canvas draws a mark where and when it's heard, and leaves unheard trees dark. The code that paints the water is never given the forest.
- That a forest has a way to the river, and that she can't swim through wood or mud.
- The controls, pausing, the hints, and the map and figures at the end, which a test reaches by swimming a whole forest with the keys.

**Where the brief was silent**

- Sound bounces once. Leaves and fish hide what's behind them as trunks do, and a leaf that lies over her brow answers at once and blocks the whole click.
- An echo's delay and side are taken from where her head was when she clicked. An echo always starts before the next click, though it may still be ringing then.
- She always knows which way the river is, and how far, by a compass and a low rumble. Neither is an echo, and neither gives away the way through.
- Muting the page doesn't deafen her, so the marks go on.

## The code

It's all in site/src.

| For | See |
|-|-|
| The proved rules | `things`, `rays`, `clicks` and `sonar`, in that order |
| The world | `forest`, `dolphin`, `fish`, `journal` and `hints`, and `swim`, which runs a swim |
| Sound | `sound/`, where `mix` makes one stereo clip of a click and its echoes |
| Pictures | `paint/` and `camera` |
| State and controls | `game`, `input` and `commands` |
| Views | `app`, `water`, `title`, `hud`, `stick`, `pause`, `arrival` and `map` |

Of Stet's own parts it uses the look, icons, dialog, toasts, tabs, tooltips, shortcuts and extra/zoomable. The keys for swimming don't go through shortcuts, which reports presses and not which keys are held.
