# Hydrant Street Organ

This is a web page for arranging tunes on a toy street. Each house can have a water whistle, and
they all share one network of pipes. So every note steals pressure from its neighbors, and an open
hydrant makes the whole street swoon. You write the tune, and then lay the pipes so that the melody
holds up and the wobble goes where you want it. The page works out the pressures as it plays, and
synthesizes its own sound.

It's written in Stet, whose pages are experimental. It has only been tried in Chromium.

## Running it

    stet run --watch      # serves the page, and prints its address
    stet test --scripts   # runs the tests, and tries the built page in Chromium
    stet prove            # checks the proofs
    stet release          # writes the site to site/dist

## Our words

These words are about the plumbing.

- The **pump** stands at the left end of the street. Pipes are laid between the **pegs** below the
  street, and each peg is a junction. A **wide main** loses far less pressure than a **narrow
  pipe**.
- An **outlet** is a **whistle** on a house, or a **hydrant** on a curb. It draws water while its
  **tap** is open. Houses have numbers, and curbs have letters. A **gauge** under the pump and under
  each outlet shows the pressure there.
- The **tank** can stand on any roof. It gives water when the pressure drops, and fills when the
  street is quiet.
- A **supply** is the pump, or the tank while it holds at least 50 mL.
- An open outlet is **dry** if no pipes lead from it to a supply. A whistle that isn't dry is
  **starved** below 75% of full pressure, and is otherwise **steady**.

These words are about the music.

- A **step** is half a beat. The **grid** has a column for each step and a row for each outlet, and
  a **mark** in it opens that outlet's tap for that step. A mark that **strikes** makes its whistle
  stop and speak again.
- A step's **chord** is the list of whistles' tones and hydrants' spray that the synthesizer is
  asked for. A step is **queued** when its sound goes to the speaker, a little before it's heard.
- The **playhead** is the lit column of the grid. The **readings**, beside the grid, give the
  pressures and the water on its step.
- A **section** is a grid's worth of marks, such as the Verse or the Chorus.
- The **song** is a list of **places**, each of which plays a section. The **strip** over the grid
  shows them, each with **dots** to drag it by. A **pass** is once through a place, and a **round**
  is once through the song.
- A **piece** is all that you arrange on one street: its plumbing, sections, song and tempo.
- A **job** is a street whose tune is given, and has to be made to play well on a budget.

## An example

Run `stet run --watch`, and open this link. If the command printed another address, put that before
the `#`.

<http://127.0.0.1:8080/#tune=ATwBAAUDAAwYJDACAEgDAAAABABMwAAAAAUBAAAwAAA>

1. The page shows A Friend's Street, at 60 bpm. One narrow pipe leads from the pump to the whistles
   at No. 1 and No. 2, and on to Hydrant C.
2. Press **Play**. No. 1 holds a C for steps 1 and 2, No. 2 holds an E for steps 7 and 8, and the
   hydrant splashes on steps 13 and 14. The tune repeats every eight seconds. Press **Pause**.
3. In Hydrant C's row, click step 7. The E now sounds flat and soft on that step, and its mark
   droops and turns orange. The readings say "No. 2 is starved. Hydrant C is drawing the most water,
   8.6 L."
4. Choose **Wide main**, and drag along the pipe from the pump's gauge to the hydrant's. The mark
   stands up again, and the readings say "Every note has the pressure that it needs."

## Arranging a first tune

1. Open **Streets**, and choose **Your Own Street**, which is empty.
2. Click a house to give it a whistle. You can then choose the whistle's pitch and voice.
3. Drag from the pump's gauge to the gauge under that house, to lay a pipe. The buttons below choose
   narrow pipe, wide main or **Dig up**, which removes it.
4. Click or drag along the whistle's row of the grid to mark some steps, and press **Play**.
5. Click a curb to add a hydrant, lay pipe to it, and mark it under one of your notes. If a note
   turns orange, point at it or click its step's number to see why.
6. To repeat a note without a rest, choose **Strike** under the grid, and press one of its marks.
7. To make a longer song, choose **Add a place**, and pick the new place in the strip to edit its
   section. Drag a place by its dots to move it, or press its × to remove it.
8. Open **Share** to copy a link, or to download a recording as a WAV file.

Streets also has three tunes, a whole song on Joy Street, and three jobs. The ⓘ button opens the
help, which lists the keys.

## The rules

Each rule is given once, under its subject. One that's **proved** holds for every street, step and
level of the tank. The proofs are about the page's calculations. The code that joins those to the
controls, the screen, the speaker and saving is **only tested**, apart from one rule about Start
over.

### Water

These rules are proved.

- Flow into each junction balances flow out, to the milliliter, counting the pump, the tank and the
  taps. The tank loses just what it gives, and is never overdrawn or overfilled.
- A dry whistle stays silent. It draws no water, and is left out of the step's chord. Every other
  open whistle is in that chord, before Mute and Solo.
- Each step starts with what the last one left in the tank, from pass to pass and from round to
  round, in Play, the recording and the jobs. No edit or rearranging changes what the tank held as
  the playhead came to its step. The grid keeps this rule too, except that after an edit, the steps
  behind the playhead may not lead to the water that it has.

These rules are only tested.

- The tank starts with 60 liters, and **Rewind** fills it.
- Water is measured by the step, so the tempo doesn't change the plumbing.
- From the playhead on, the grid and the strip show how the edited piece would go with what's in the
  tank. Behind it, the grid shows how that would have gone from the start of the pass, and the strip
  from the start of the round.
- A step or a place that's picked by hand gets the water that the round would have left by then.
  After a place has been repeated, a step gets it from the start of its pass, so that looking at it
  doesn't change it. During a drag that water comes from the strip, and may be as far behind.

### Starved notes

These rules are proved.

- A note is flagged as starved just when it has a path to a supply and less than 75% of full
  pressure.
- A starved note names the open outlet that's drawing the most water on its own pipes, and the one
  on the whole street. Those differ just when the street's isn't joined to it. Outlets are joined
  when laid pipe leads from one to the other, even if only by way of the pump's peg.
- The outlet that's named may be the starved whistle itself. A tie goes to the one nearest the
  pump's end.
- Each tone in a chord has its own whistle's voice and pitch, sagged and softened by the pressure
  under its own house. Less pressure never sharpens a note. A steady note is at most a quarter of a
  semitone flat, and a starved one at least that.

These rules are only tested.

- A pressure is rounded to the nearest 0.1% before a note is judged by it.
- A whistle that has a path but no pressure can't be heard, though it's starved and not dry.
- The page first names the outlet on the note's own pipes. If the street's is another, it then names
  that one, and says that it isn't joined. The readings give each group of joined whistles its own
  cause.

### Marks and strikes

These rules are proved.

- Taps open on exactly the steps that are marked in the section that's playing, and a tone strikes
  just when its mark does.
- Marking or striking a step changes no other, in any section, and no tuning. Retuning a whistle
  changes no mark.
- Only a whistle's mark takes a strike. A strike makes no mark, opens and shuts no tap, and goes
  when its mark is cleared.
- Removing an outlet takes just its own marks, from every section.

These rules are only tested.

- Marks that touch are one held note, from one place to the next too, unless the later one strikes.
- A strike changes no water. Its break takes the first quarter of the step, up to 0.08 s. On a
  note's first step it sounds as any first step does.
- The marks of a mouse's drag count while it lasts, even if it's then abandoned.

### Sections and songs

These rules are proved.

- A song has 1 to 12 places. Adding or removing one is refused just at those limits, and a new place
  goes at the end. Adding, moving or removing one keeps the rest in order, and changes no section's
  marks, so a section with no place keeps them.
- One section can be resized, or copied over another, and that changes no other section.
- Once the strip has caught up, none of its figures is left over from before an edit.

These rules are only tested.

- A piece has four sections, which are the Verse, the Chorus, the Bridge and the Ending. Each has
  its own length and marks, and begins as 16 empty steps. They share the plumbing and the tempo.
- The strip shows each place's section, the tank's liters as it begins, and its counts of starved
  and dry notes. Each place starts from the water that the one before it leaves. The strip may take
  two seconds to catch up with an edit, and shows when it's behind.
- The grid shows the playhead's place, and edits that place's section. It turns with the music,
  except during a drag, which stays in its section.
- **Length** resizes the section that was showing when its list was opened, though the grid may have
  turned since. The list closes if the street changes.
- Undo, Start over, saving and links all cover the sections, their order and the strikes.

### Playing

These rules are proved.

- Steps are queued in the song's order, with none skipped, and the first place follows the last.
  With **Repeat** on, a place follows itself.
- The playhead stays with its place however the song is rearranged. If that's removed, it goes to
  the first step of the next place that's left, though which one is next is only tested.
- Each step is played as the piece stands when it's queued. Whenever the page checks, it queues one
  if 0.3 s of sound or less is left, and never if 0.5 s or more is.
- No step is scheduled over the last one, or in the past. One that's queued in time begins on the
  sample after the last one ends.

These rules are only tested.

- A step is queued 0.45 s before it's due, since a stumble hurts more than an edit that's heard
  late. Once a tune has played for a second, the page can freeze for 0.3 s and leave no gap. A
  longer freeze may leave one, but skips no step.
- Every step that begins more than 0.5 s after an edit has it. An earlier one may sound as it would
  have without the edit, and then uses the water that it would have, too. Rearranging and Repeat are
  heard as soon as any edit is. So if Repeat is pressed once the next place's first step has been
  queued, it's too late for this one.
- The grid and the pipes show an edit at once. While the music plays, the playhead, the water, the
  gauges and the readings are those of the step that's heard, so they have the edit when the sound
  does.
- If a section is cut short, or the playhead's place is removed, the steps that were queued are
  still heard. The playhead waits meanwhile on the grid's last step, or on the next place's first,
  and the readings give their true numbers.
- After Pause, Play goes on from the step that's showing, with that step's water.
- Picking a place picks its first step. Picking the playhead's own step sounds it again, with the
  water that's showing.
- A round begins whenever the song's first place does, even if that's by Repeat.
- Repeat isn't saved, shared or recorded, and each tab has its own. It goes off with Start over in
  that tab, and on going to another street.
- While the music plays, a grid that's too wide for the window scrolls sideways. Once the playhead
  would be out of sight, it's put at the left edge. Any touch, press, scroll or key in the grid
  holds that off while it lasts, and for three seconds afterward. Even Space does, or a press on
  Mute or Solo. The page itself is never scrolled, and the grid stays where it's left while the
  music is paused.
- In a hidden tab, the song keeps time through rests of any length, and the rests are silent. Steps
  are queued by the sound card's clock as well as by the page's timers, which a browser slows there.

### Mute and Solo

Each row of the grid has two **switches** by its name, M for Mute and S for Solo. These rules are
proved.

- If any row is soloed, just the soloed rows are heard, muted or not. Otherwise all but the muted
  rows are. A row that's left out adds no tone and no spray to the step's chord, and the others' are
  unchanged. With no switch on, the chord is whole.
- Pressing a switch changes it and no other. A row with no outlet has neither on, so its Solo can't
  silence the rest.

These rules are only tested.

- A row that's left out is dimmed, and its marks can still be read and edited. It still draws its
  water. So a muted hydrant still makes the chord swoon, and the street, the readings, the strip and
  the jobs show what they would with no switch on.
- A switch covers its row in every section. It applies to Play, and to the sound that follows an
  edit or picking a step.
- A switch is heard as soon as an edit is, and pressing one sounds no step. A note that it cuts off
  dies away as any note does, and a held note that's let back in speaks as a new one does.
- The switches aren't edits, so they work in the jobs too. They aren't saved, shared, recorded or
  undone, and each tab has its own.
- They all go off with Start over in that tab, and on going to another street. A row's go off when
  its outlet goes, however that happens, and stay off if it comes back.

### Keys

These rules are only tested.

- Space plays or pauses everywhere but on a place's dots, where it lifts and drops the place, in an
  open list, and in a dialog, where it presses a button. Copy a section doesn't count as a dialog.
- A closed list, such as Length, leaves the page all of the keys in the help. The arrows, Home and
  End choose from it, and Enter or Alt+Down opens it. It then has every key until it closes.
- The switches have one Tab stop, in the row that last had the focus, so Shift+Tab goes to them from
  its steps. The arrows go between them, and Enter presses one. The keys M and S don't press them,
  but choose Mark and Strike.

### Touch

These rules are only tested.

- A touch that turns into a scroll only scrolls, however long the finger rested first. It changes no
  mark, playhead, water or sound.
- A finger's tap on the grid acts when the finger lifts, on the step and the section where it
  landed. The browser says what's a tap, so a touch that stops the grid from coasting isn't one.
- The tempo changes once a finger slides along it, or lifts.
- A finger on the pipes or on a place's dots always drags, and never scrolls. On the rest of a
  place, it scrolls or taps.
- A stylus can scroll too, so it's treated as a finger. Where it drags instead, its marks appear
  when it lifts.

### Jobs

It's proved that a job's goal for notes or hydrants is met just when it holds on every step of eight
rounds, from a full tank.

A job's cost, and whether its tune has been changed, are only tested. A strike changes the tune. A
job keeps its one place, and has no song controls.

### Saving and starting over

These rules are proved.

- **Start over** acts only once its question has been answered yes.
- If the saved streets can all be read, none is changed or reported lost.
- A street that was saved before the page had songs becomes a song of one Verse, with the same
  pipes, outlets, marks, tank, tempo and length, and no strikes.

These rules are only tested.

- Each street keeps its own edits in the browser, and all of that browser's tabs show the same
  street.
- Start over puts a street back as it came, and its question names the street. Declining or Escape
  changes nothing, and agreeing can still be undone. The question goes unanswered if another tab or
  a link changes the street.
- A saved street that can't be read goes back to its original, and the page says which. The others
  keep their edits. A street whose name is damaged is lost by itself, with a notice that can't name
  it.
- If the saved streets are no longer a list in JSON, they can't be told apart, and the page says
  that they couldn't be read. What an earlier version of the page saved then stands in, if there is
  any.
- If the original of A Friend's Street can't be read, it becomes an empty street, and edits are
  kept.
- A notice of damage stays until it's dismissed, and comes back at each visit until something's
  saved.

### Links and recordings

It's proved that opening a link erases no edits, unless you choose to replace them. These rules are
only tested.

- A link opens as A Friend's Street. A browser keeps just one of those, so the link replaces the
  last one, and asks first if that has been edited.
- A link that has been shared keeps its meaning. One that doesn't describe a street is refused.
- A link from before the page had songs opens as a song of one Verse. It sounds as it did, and so
  does a street that was saved then. A piece that's just one Verse with no strikes is still shared
  in that shorter form.
- A recording is one round of a song with several places, and four rounds of a song with one.

## Where the proofs stop

- The proofs cover each step that's solved. Solving is proved to end, and to panic only if the
  floating point gives a flow that isn't a number, or flows too large to add up in 64 bits. Those
  two are checked at run time, and no test has met either.
- They don't show that the pressures are right, or that the water divides as it should.
- They end at the chord, and at the sample that it's due on. They don't cover the sound itself,
  checking the queue in time, telling which step is heard, or reading back what was saved.

## How the rest is tested

- **The pressures** come from Newton's method in floating point. Tests compare them with networks
  worked out by hand, and check each pipe and tap against the square law in 2,500 random ones.
  Proved code then rations the tank and evens out the rounding. It would balance wrong flows too, so
  tests check that it cuts no tap short, and moves no flow by more than 20 mL. They also check the
  final pressures against the final flows, the pump's and the tank's included.
- **The sound** is measured for its pitch, voice, loudness, timing and silence, and a strike's break
  is measured at every pitch and voice. test/older.mjs checks that the recordings of three older
  links are byte for byte what they were.
- **The page** is used as a person would use it, by tests that read back what it shows, saves and
  sends to its speaker. They follow the example above too. test/crash.mjs takes away the browser's
  local storage, as a crash can, and checks that the edits come back.
- **The speaker** is heard by test/speaker.mjs, which plays the built page in Chromium and compares
  what comes out with the page's WAV file, sample for sample. It also tries freezes, Pause, Rewind
  and a missing sound device, and checks the playhead against the sound. It keeps its own clock, so
  it doesn't show that a given machine is fast enough. On the real clock it checks only that there's
  sound. test/song.mjs does the same for a song with a strike, and edits the longest song with no
  timers running. test/switches.mjs does it for muted rows.
- **A hidden tab** is imitated by test/hidden.mjs, which stops the page's timers. slow/hidden.mjs
  plays two long rests in a tab that's really hidden, on the real clock.
- **Touches, clicks and keys** are the browser's own in test/scrolling.mjs, test/taps.mjs,
  test/length.mjs, test/lists.mjs and test/presses.mjs. The touch screen is an emulated one.
- **Links** are written and read back. Tests also read and write fixed links that have every voice,
  hydrant's opening, length, section and kind of pipe.

## Known faults

- A recording that's asked for while another is being made is dropped, with no notice.
- A link can be dropped, with no notice, on the first visit after the browser has crashed.
- Dig up is cut off on a phone that's 360 pixels wide or less.
- Space in an open menu, such as Add a place, plays and doesn't pick the item.
- A finger that stops a coasting page on the tempo slider may count as a tap, though nobody has seen
  that.

## Limits

- Links have no checksum, since people copy them and don't type them. So damage can turn a link into
  another street's. Damage to a saved street isn't noticed either, if it still reads as a street.
- A copy of the page from before songs can't read what this one saves, and takes it for damage.
- An edit in another tab may make Start over final, since it clears this tab's Undo.
- A drag whose release never reaches the page stays open. It goes on marking, and a reload loses it.
  That has only been simulated.
- A browser can freeze or discard a hidden tab outright, as a phone or an energy saver may, most
  likely during a long rest. The song then stops. It goes on from the next step when a frozen tab is
  shown again, and a discarded one reloads. With no sound device, a hidden tab's playhead can fall
  behind.
- A busy machine can leave gaps in a hidden tab. Eight minutes of silence at 200 bpm had none in two
  runs, but a run beside other work had seven, of about half a second at most.
- The page can be busy or frozen for 0.45 s, less the time that it takes to make a step's sound,
  before there's a gap. At a quarter of our CPU's speed, the page's own work comes close to that,
  and can pass it as the music starts or a round begins.

### Measurements

slow/gaps.mjs counts the gaps in ten seconds of the built page, on the real clock. These are from
five runs of each trial, on four cores with no GPU. The largest street has every pipe laid, and
every tap open on each of 32 steps.

| Street | CPU | Gaps |
|-|-|-|
| The largest, at 200 bpm | full speed | none |
| Swoon Street, at 110 bpm | a quarter | none |
| Swoon Street, at 200 bpm | a quarter | none |
| The largest, at 200 bpm | a quarter | 0 or 1, of up to 0.17 s, in the first second |

The longest song is 12 places of 32 steps on the largest street, with every note struck. These
trials play it at 200 bpm and full speed.

| While it plays | Gaps | Least sound in hand | The strip catches up with the last edit in |
|-|-|-|-|
| No edits | none | 0.17 s | |
| Four marks a second | none | 0.18 s | 0.21 to 0.32 s |
| Four pipe edits a second | none | 0.18 s | 0.18 to 0.27 s |
| Four rearrangements a second | none | 0.18 s | 0.17 to 0.24 s |
| Four switches a second | none | 0.18 s | |
| No edits, on a phone's screen, with the grid following | none | 0.16 s | |
| A mouse dragging marks, pipes, the tempo or a place | none | 0.17 s | not measured |

An edit to that song is drawn in about 0.1 s. In its last place, picked by hand and not playing, it
takes about 0.26 s, since the 11 places before have to be solved first. At 50 bpm its recording is
41 MB, and takes 12 s to make.

## The code

| Folder | What it has |
|-|-|
| site/src/rules/ | These are plain functions, with the claims that are proved. Start at beat.stet, which plays one step. reach.stet finds the paths, pressure.stet solves, and water.stet balances. song.stet has the order, playhead.stet follows it, lineup.stet has the steps that are queued, forecast.stet the strip's figures, and mixer.stet Mute and Solo. |
| site/src/audio/ | This has the synthesizer, the speaker and its schedule, and the WAV file. |
| site/src/state/ | studio.stet has the piece that's open, playhead.stet the playhead, and sheet.stet the pass that the grid shows. player.stet queues steps, and audition.stet sounds just one. strokes.stet has the drag that's under way, and presses.stet decides when a finger begins one. |
| site/src/views/ | These are the drawings and controls, with their styles beside them. |
| site/src/*.tests | These are the page tests, with a file for each subject. Their helpers are in hands.tests and listener.tests. |
| test/ and slow/ | These scripts try the built page in Chromium, and share test/support/. Those in slow/ are run by hand, as their first lines say. |

The page uses Stet's look, icons, data table, sortable list, undo, menus, dialog, toasts, tooltips
and shortcuts. It leaves out these parts.

- The grid doesn't use extra/data_table, since it has marks to drag across, and not records.
- The street doesn't use extra/zoomable, since a drag there lays pipe. On a phone the street
  scrolls.
- There are no extra/panes or tabs, since the street, the grid and the readings are meant to be seen
  together.
