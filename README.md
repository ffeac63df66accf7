# Hydrant Street Organ

A toy street that's also a sequencer. Each house has a water whistle, and they all share one
network of mains, so every note steals pressure from its neighbors and an open hydrant makes the
whole chord swoon. The page solves the pressure at every step, and synthesizes its own sound.

It's written in Stet, whose pages are experimental. It has only been tried in Chromium.

    stet run --watch      # serves the page, and prints its address
    stet test --scripts   # runs the tests, and tries the built page in Chromium
    stet prove            # proves the claims
    stet release          # writes the site to site/dist

## Using it

- Press **Play**, or Space.
- **Drag between the pegs** under the street to lay narrow pipe or wide main, or to dig it up.
- **Click a house** to attach or tune a whistle, and **a curb** for a hydrant. The tank can stand on
  any roof.
- **Click or drag on the grid** to mark when each tap opens. Marks that touch are one held note. A
  starved note droops and turns orange. Point at it, or click its step's number, to see why.
- Choose **Strike** under the grid, and a press on a whistle's mark repeats the note without a rest.
- **M** and **S**, by a row's name, mute and solo it. Shift+Tab goes to them from its steps.
- **The strip** over the grid is the song. Pick a place to edit its section, drag it by its dots to
  move it, or press its × to remove it. Over it are **Repeat**, **Add a place** and **Copy a
  section**.
- **Streets** has three tunes, a whole song on Joy Street, an empty street, and three plumbing jobs
  with budgets. Each keeps its own edits in the browser, and all of that browser's tabs show the
  same street. **Start over** puts a street back as it came.
- **Share** copies a link or downloads a WAV file. A link opens as A Friend's Street, in place of
  the last one, and asks first if that has been edited.
- The ⓘ button lists the keys.

## The rules that it keeps

These are proved for every street, step and level of the tank, apart from what's marked as only
tested. A *supply* is the pump, or a tank that holds at least 50 mL. A step's *chord* is the list of
tones and spray that the synthesizer is asked for.

The proofs are about the calculations. The pressures themselves, the sound, and the code that joins
the calculations to the controls, the screen, the speaker and saving are only tested, apart from
rule 11. Known faults, below, has the bugs that are known there.

1. **Flow into each junction balances flow out,** to the milliliter, counting the pump, the tank and
   the taps. The tank loses just what it gives, and is never overdrawn or overfilled.
2. **A whistle with no path to a supply stays silent.** It draws no water, and is left out of the
   step's chord. Every open whistle that does have a path is in that chord, before Mute and Solo.
3. **Taps open on exactly the steps that are marked in the section that's playing,** and a tone
   strikes just when its mark does. Marking or striking a step changes no other, in any section, and
   no tuning. A strike opens and shuts no tap, and goes when its mark is cleared. Retuning a whistle
   changes no mark. A mouse's drag counts while it lasts, even if it's then abandoned.
4. **A starved note names the open outlet that's drawing the most water,** both on its own pipes and
   on the whole street. Those differ just when the street's isn't joined to it. A note is starved
   just when it has a path to a supply and less than 75% of full pressure.
5. **Each tone in a chord has its own whistle's voice and pitch,** sagged and softened by the
   pressure under its own house. Less pressure never sharpens a note. A steady note is at most a
   quarter of a semitone flat, and a starved one at least that.
6. **Each step starts with what the last one left in the tank,** all through the song and from round
   to round, in Play, the recording and the jobs. No edit or rearranging changes what the tank held
   as the playhead came to its step. The grid keeps this rule too, except that after an edit, the
   steps behind the playhead may not lead to the water that it has. The water for a step or a place
   that's picked by hand is only tested.
7. **Steps are queued for the speaker in the song's order, with none skipped,** and the first place
   follows the last. With Repeat on, a place follows itself. The playhead stays with its place
   however the song is rearranged. If that's removed, it goes to the first step of the next place
   that's left, though which one is next is only tested. Each step is played as the piece stands
   when it's queued. Whenever the page checks, it queues one if 0.3 s of sound or less is left, and
   never if 0.5 s or more is. Checking in time, and telling which step is heard, are only tested.
8. **No step is scheduled over the last one, or in the past.** One that's queued in time begins on
   the sample after the last one ends.
9. **A job's goal for notes or hydrants is met just when it holds on every step of eight rounds,**
   from a full tank.
10. **Opening a link erases no edits,** unless the arranger chooses to replace them. Asking them is
    only tested, and so is that a link opens when no edits are in its way.
11. **Start over acts only once its question has been answered yes.** That the question is about the
    street that's open is only tested.
12. **If the saved streets can all be read, none is changed or reported lost.** That what was saved
    can be read back, and that the rest are kept when some are damaged, are only tested.
13. **An older saved street becomes a song of one Verse,** with the same pipes, fittings, marks,
    tank, tempo and length, and no strikes. That it sounds the same is only tested.
14. **Resizing or copying over a section changes no other,** and removing an outlet takes just its
    own marks, from all four.
15. **A song has 1 to 12 places.** Adding or removing one is refused just at those limits. Adding,
    moving or removing one keeps the rest in order, and changes no section's marks.
16. **Once the strip has caught up, none of its figures is left over from before an edit.** Each
    place starts from the water that the one before it leaves, but that's only tested, as are the
    starved and dry counts, and catching up in time.
17. **Mute and Solo leave out just the rows that they should,** as given under Mute and Solo. Those
    rows add no tone and no spray to the step's chord, and the others' are unchanged. With no switch
    on, the chord is whole.
18. **Pressing a switch changes it and no other.** A row with no outlet has neither on, so its Solo
    can't silence the rest. That they stay off when it comes back is only tested.

## Songs

- A piece has four **sections**: Verse, Chorus, Bridge and Ending. Each has its own length and
  marks, and begins as 16 empty steps. They share the pipes, tank, fittings and tempo. One can be
  copied over another. Removing an outlet removes its marks from all four.
- **The song** is 1 to 12 places, each playing a section. A section with no place keeps its marks. A
  round is once through the song, and a *pass* is once through a place.
- **The strip** shows each place's section, the tank's liters as it begins, and its starved and dry
  counts. It may take two seconds to catch up with an edit, and shows when it's behind. Picking a
  place picks its first step, with the water that the round would have left by then.
- **The grid** shows the playhead's place, and edits that place's section. It turns with the music,
  except during a drag, which stays in its section.
- **Length** resizes the section that was showing when its list was opened, though the grid may have
  turned since. The list closes if the street changes.
- **Repeat** plays the playhead's place over and over, and the tank carries on from pass to pass. It
  isn't saved, shared or recorded.
- **Rearranging** is heard as soon as any edit is, and the playhead stays with its place. If that's
  removed, the next step to be queued is the first of the place that followed.
- A whistle's mark can **strike** afresh, so that it stops and speaks again. That changes no water.
  Clearing the mark clears its strike. Other marks that touch join, from one place to the next too.
- Undo, Start over, saving and links cover sections, order and strikes. An older link or saved
  street opens as a song of one Verse, and sounds as it did.
- A recording is one round of a song with several places, and four of a song with one.
- The jobs keep their one place, and have no song controls. A strike changes a job's tune.

## Mute and Solo

- Each row of the grid has a **Mute** and a **Solo** switch. If any row is soloed, just the soloed
  rows are heard, muted or not. Otherwise all but the muted rows are. The rest are dimmed, and their
  marks can still be read and edited.
- A switch covers its row in every section. It applies to Play, and to the sound that follows an
  edit or picking a step. It's heard as soon as an edit is, and a note that it cuts off dies away as
  any note does.
- The switches are just for listening. They aren't saved, shared, recorded or undone, and aren't
  edits, so they work in the jobs too.
- They all go off with Start over, and on going to another street. A row's go off when its outlet
  goes, however that happens.

## Following the playhead

While the music plays, a grid that's too wide for the window scrolls sideways to keep the playhead
in sight. It holds off while it's being touched, scrolled or keyed in, and for three seconds
afterward. It never scrolls the page, and stays where it's left while the music is paused.

## Touch

A touch that turns into a scroll only scrolls, however long the finger rested first. It changes no
mark, playhead, water or sound.

- A tap on the grid acts when the finger lifts, on the step and the section where it landed. The
  browser says what's a tap, so a touch that stops the grid from coasting isn't one.
- The tempo changes once a finger slides along it, or lifts.
- A finger on the pipes or on a place's dots always drags, and never scrolls. On the rest of a
  place, it scrolls or taps.
- A stylus can scroll too, so it's treated as a finger. Where it drags instead, its marks appear
  when it lifts.

## In a hidden tab

The song keeps time through rests of any length, and the rests are silent. Steps are queued by the
sound card's clock as well as by the page's timers, which a browser slows in a silent, hidden tab.
Eight minutes of silence at 200 bpm had no gap in two runs. A run on a machine that was busy with
other work had seven, of about half a second at most.

A browser can still freeze or discard a hidden tab outright, as a phone or an energy saver may, most
likely during a long rest. The song then stops. It goes on from the next step when a frozen tab is
shown again, and a discarded one reloads. With no sound device, a hidden tab's playhead can fall
behind.

## Decisions

The owner decided these:

- **A stumble hurts more than an edit that's heard late,** so a step is queued 0.45 s before it's
  due. Once a tune has played for a second, a freeze of 0.3 s leaves no gap. A longer one may, but
  skips no step. Every step that begins more than 0.5 s after an edit has it. An earlier one may
  sound as it would have without the edit, and then uses the water that it would have, too. The
  playhead shows the step that's being heard. After Pause, Play goes on from the step that's
  showing, with that step's water.
- **A starved note first names the thirstiest open outlet on its own pipes.** If the street's
  thirstiest isn't joined to it, it then names that one, and says so. Outlets are joined when laid
  pipe leads from one to the other, even if only by way of the pump's peg. The sentence about a step
  gives each group of joined whistles its own cause.
- **Start over asks first,** and names the street. Declining or Escape changes nothing, and agreeing
  can still be undone.
- **A saved street that can't be read goes back to its original,** and the page says which. The
  others keep their edits. If they can't be told apart, it says that the saved streets couldn't be
  read.
- **Links have no checksum,** since people copy them and don't type them. So damage can turn a link
  into another street's.
- **A browser keeps one friend's street,** and asks before a link replaces the edits to it.
- **The decisions below about songs all stand,** including that a page from before songs can't read
  the newer saves.
- **The decisions below about the switches and following the playhead stand.** Each tab keeps its
  own switches.
- **An edit in another tab may make Start over final,** since it clears this tab's Undo.
- **A drag whose release never reaches the page stays open.** It goes on marking, and a reload loses
  it. That has only been simulated.

Where the brief was silent, we decided these:

- The supplies are the pump, and the tank while it holds at least 50 mL. The tank starts with 60
  liters, and carries its level from one round to the next. Rewind fills it.
- The grid and the pipes show an edit at once. While the music plays, the water, the gauges and the
  readings are those of the step that's heard, so they have the edit when the sound does.
- From the playhead on, the grid and the strip show how the edited piece would go with what's in the
  tank. Behind it, the grid shows how that would have gone from the start of the pass, and the strip
  from the start of the round.
- A step or a place that's picked by hand gets its water from the start of the round. After a
  repeat, a step gets it from the start of its pass, so that looking at it doesn't change it. During
  a drag that water comes from the strip, and may be as far behind.
- A round begins whenever the song's first place does, even if that's by Repeat.
- If a section is cut short, or the playhead's place is removed, the steps that were queued are
  still heard. The playhead waits meanwhile on the grid's last step, or on the next place's first,
  and the readings give their true numbers.
- Repeat is heard as an edit is. So if it's pressed once the next place's first step has been
  queued, it's too late for this one. It goes off with Start over, and on going to another street.
- A new place goes at the end of the song, and leaves the playhead where it is.
- Strike changes only a whistle's marks, and makes none. Its break takes the first quarter of the
  step, up to 0.08 s. On a note's first step it sounds as any first step does.
- Space plays or pauses everywhere but on a place's dots, where it lifts and drops the place, in an
  open list, and in a dialog, where it presses a button. Copy a section doesn't count as a dialog.
- A closed list leaves the page all of the keys in the help. The arrows, Home and End choose from
  it, and Enter or Alt+Down opens it. It then has every key until it closes.
- A piece that's just one Verse with no strikes is still shared in the older, shorter link.
- A pressure is rounded to the nearest 0.1% before a note is judged by it.
- Water is measured by the step, so the tempo doesn't change the plumbing.
- An outlet that's named may be the starved whistle itself. A tie goes to the one nearest the pump's
  end.
- A whistle that has a path but no pressure is starved and not dry, though it can't be heard.
- Start over's question goes unanswered if another tab or a link changes the street.
- The saved streets can't be told apart if they're no longer a list in JSON. What an earlier version
  of the page saved then stands in, if there is any. A street whose name is damaged is lost by
  itself, with a notice that can't name it. Damage that still reads as a street isn't noticed.
- A copy of the page from before songs can't read what this one saves, and takes it for damage.
- If the original of A Friend's Street can't be read, it becomes an empty street, and edits are
  kept.
- A notice of damage stays until it's dismissed, and comes back at each visit until something's
  saved.
- A link that has been shared keeps its meaning. One that doesn't describe a street is refused.
- A row that's left out still draws its water. So a muted hydrant still makes the chord swoon, and
  the street, the readings, the strip and the jobs show what they would with no switch on.
- The playhead's own number sounds its step again, with the water that's showing.
- Pressing a switch sounds no step. A held note that's let back in speaks as a new one does.
- Each tab has its own switches. Another tab's Start over is just an edit to this one, as it is for
  Repeat.
- The switches have one Tab stop, in the row that last had the focus, and the arrows go between
  them. Enter presses one. The keys M and S still pick the pens.
- The grid follows by turning as a page does. Once the playhead would be out of sight, it's put at
  the left edge. Any press, wheel or key in the grid holds that off, even on a switch, or Space.

## Known faults

The owner is leaving these:

- A recording that's asked for while another is being made is dropped, with no notice.
- A link can be dropped, with no notice, on the first visit after the browser has crashed.
- Dig up is cut off on a phone that's 360 pixels wide or less.

## Gaps in the sound

slow/gaps.mjs counts the gaps in ten seconds of the built page, on the real clock. These are from
five runs of each, on four cores with no GPU.

| Street | CPU | Gaps | With steps queued just 0.15 s ahead |
|-|-|-|-|
| The largest, at 200 bpm | full speed | none | 0 to 4 |
| Swoon Street, at 110 bpm | a quarter | none | 21 to 24 |
| Swoon Street, at 200 bpm | a quarter | none | 27 to 29 |
| The largest, at 200 bpm | a quarter | 0 or 1, of up to 0.17 s, in the first second | 17 to 20, at nearly every step |

The last column is from an earlier version, on another day. The limit is 0.45 s, less the time that
it takes to make a step's sound. A page that's busy or frozen for longer can have a gap. At a
quarter speed, the page's own work comes close to that, and can pass it as the music starts or a
round begins.

The longest song is 12 places of 32 steps, with every tap open and every note struck. These are from
five runs of each, on the largest street at 200 bpm and full speed.

| While it plays | Gaps | Least sound in hand | The strip catches up with the last edit in |
|-|-|-|-|
| No edits | none | 0.17 s | |
| Four marks a second | none | 0.18 s | 0.21 to 0.32 s |
| Four pipe edits a second | none | 0.18 s | 0.18 to 0.27 s |
| Four rearrangements a second | none | 0.18 s | 0.17 to 0.24 s |
| Four switches a second | none | 0.18 s | |
| No edits, on a phone's screen, with the grid following | none | 0.16 s | |
| A mouse dragging marks, pipes, the tempo or a place | none | 0.17 s | not measured |

Chromium puts off a page's timers during a drag, which left gaps of up to 9 s until each edit queued
steps too. An edit to that song is drawn in about 0.1 s. In its last place, picked by hand and not
playing, it takes about 0.26 s, since the 11 places before have to be solved first. At 50 bpm its
recording is 41 MB, and takes 12 s to make.

## Where the proofs stop

- **They cover each step that's solved.** Solving is proved to end, and to panic only if the
  floating point gives a flow that isn't a number, or flows too large to add up in 64 bits. Those
  two are checked at run time, and no test has met either.
- **They end at the chord, and at the sample that it's due on.** The code in state/, views/ and the
  speaker passes the rules their values and acts on their answers. Only rule 11 covers any of it.

## What's only tested

- **The pressures, and how the water divides.** They come from Newton's method in floating point.
  Tests compare them with networks worked out by hand, and check each pipe and tap against the
  square law in 2,500 random ones. Proved code then rations the tank and evens out the rounding. It
  would balance wrong flows too, so tests check that it cuts no tap short, and moves no flow by more
  than 20 mL. They also check the final pressures against the final flows, the pump's and the tank's
  included.
- **The sound.** Tests measure the samples' pitch, voice, loudness, timing and silence, and check
  which chords the page sends to its speaker. They measure a strike's break at every pitch and
  voice, and check that it changes no water. test/older.mjs checks that the recordings of three
  older links are byte for byte what they were.
- **That steps reach Web Audio in time.** test/speaker.mjs plays the built page in Chromium, and
  compares what comes out with the page's WAV file, sample for sample. It also tries freezes, Pause,
  Rewind and a missing sound device, and checks the playhead against the sound. It keeps its own
  clock, so it doesn't show that a given machine is fast enough. On the real clock it checks only
  that there's sound. test/song.mjs does the same for a song with a strike, and edits the longest
  song with no timers running.
- **That a hidden tab keeps time.** test/hidden.mjs stops the page's timers. slow/hidden.mjs plays
  two long rests in a tab that's really hidden, on the real clock.
- **That scrolling changes nothing, and Length resizes the section that it was opened for.**
  test/scrolling.mjs and test/length.mjs use the browser's own touches, clicks and keys. So do
  test/lists.mjs, for the keys on every kind of control, and test/presses.mjs, for a step's number.
  The touch screen is an emulated one.
- **That no switch changes a link, a saved street or a recording.** The switches aren't part of a
  piece, and tests compare all three with them on and off. test/switches.mjs checks, sample for
  sample, that a muted row is silent, and that a note that's cut off ends as any other does.
- **Links.** Besides round trips, tests read and write fixed links that have every voice, opening,
  length, section and kind of pipe.
- **A job's cost, and whether its tune has been changed.**
- **All that the page shows,** and its gestures, keys, scrolling, Undo and saving. test/crash.mjs
  takes away the browser's local storage, as a crash can, and checks that the edits come back.

## The code

| In site/src | What it has |
|-|-|
| rules/ | Plain functions, and the claims. Start at beat.stet, which plays one step. reach.stet finds the paths, pressure.stet solves, and water.stet balances. song.stet has the order, playhead.stet follows it, lineup.stet has the steps that are queued, forecast.stet the strip's figures, and mixer.stet Mute and Solo |
| audio/ | The synthesizer, the speaker and its schedule, and the WAV file |
| state/ | The piece that's open, the playhead, the rows' switches, the pass that the grid shows, the strip's worker and the drag that's under way |
| views/ | The drawings and controls, with their styles beside them |
| *.tests | Page tests, which use it as a person would |

The page uses Stet's look, icons, data table, sortable list, undo, menus, dialog, toasts, tooltips
and shortcuts. It leaves these parts:

- extra/data_table for the step grid, which is a row of switches to drag across, and not records.
- extra/zoomable for the street, since a drag there lays pipe. On a phone the street scrolls.
- extra/panes and tabs, since the street, the grid and the readings are meant to be seen together.
