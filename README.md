# Hydrant Street Organ

A toy street that's also a sequencer. Each house has a water whistle, and they all share one
network of mains, so every note steals pressure from its neighbors and an open hydrant makes the
whole chord swoon. The page solves the pressure at every step, and synthesizes its own sound.

It's written in Stet, whose pages are experimental. It has only been tried in Chromium.

    stet run --watch    # serves the page, and prints its address
    stet test           # runs the tests
    stet prove          # proves the claims
    stet release        # writes the site to site/dist

## Using it

- Press **Play**, or Space.
- **Drag between the pegs** under the street to lay narrow pipe or wide main, or to dig it up.
- **Click a house** to attach or tune a whistle, and **a curb** for a hydrant. The tank can stand on
  any roof.
- **Click or drag on the grid** to mark when each tap opens. Marks that touch are one held note. A
  starved note droops and turns orange. Point at it, or click its step's number, to see why.
- **Streets** has three tunes, an empty street, and three plumbing jobs with budgets. Each keeps its
  own edits in the browser, and all of that browser's tabs show the same street.
- **Share** copies a link or downloads a WAV file. The ⓘ button lists the keys.

## The rules that it keeps

These are proved for every street, step and level of the tank. The proofs cover each step that's
solved. That solving always finishes without a panic is only tested.

1. **Flow into each junction balances flow out,** to the milliliter, counting the pump, the tank and
   the taps. The tank loses just what it gives.
2. **A whistle with no path to a supply stays silent.** It draws no water, and is left out of the
   step's chord. Every open whistle that does have a path is in that chord.
3. **Taps open on exactly their marked steps.**
4. **A starved note names the open outlet that's drawing the most water.** A note is flagged just
   when it has a path to a supply and less than 75% of full pressure.

It's also proved that the curve from pressure to pitch never rises as the pressure falls.

Where the brief was silent, we decided this:

- The supplies are the pump, and the tank while it holds at least 50 mL. The tank starts with 60
  liters, and carries its level from one round of the loop to the next. Rewind fills it.
- Water is measured by the step, so the tempo doesn't change the plumbing.
- The outlet that's named is the thirstiest on the whole street. That may be the starved whistle
  itself, or one on other pipes. A tie goes to the one nearest the pump's end.

## What's only tested

- **The pressures, and how the water divides.** They come from Newton's method in floating point.
  Tests compare them with networks worked out by hand, and check each pipe and tap against the
  square law in 1,500 random ones. Proved code then evens out the rounding. It would balance wrong
  flows too, so a test checks that it moves none by more than 20 mL.
- **That the tank never overflows or is overdrawn.** This is also checked on every step.
- **The sound.** Tests measure the samples' pitch, loudness, timing and silence, and check which
  chords the page sends to its speaker. Handing the samples to Web Audio with no gaps was measured
  once in Chromium, and has no test.
- **All that the page shows,** and its gestures, Undo, saving, links and jobs.

## The code

| In site/src | What it has |
|-|-|
| rules/ | Plain functions, and the claims. Start at beat.stet, which plays one step. reach.stet finds the paths, pressure.stet solves, and water.stet balances |
| audio/ | The synthesizer, the speaker and the WAV file |
| state/ | The piece that's open, the playhead and the drag that's under way |
| views/ | The drawings and controls, with their styles beside them |
| *.tests | Page tests, which use it as a person would |

The page uses Stet's look, icons, data table, undo, menus, dialog, toasts, tooltips and shortcuts.
It leaves these parts:

- extra/data_table for the step grid, which is a row of switches to drag across, and not records.
- extra/zoomable for the street, since a drag there lays pipe. On a phone the street scrolls.
- extra/panes and tabs, since the street, the grid and the readings are meant to be seen together.
