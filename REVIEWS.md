# Reviews

These are as they were written. README.md says which of their bugs are still there, under Known
faults, and what the owner decided.

## 2027-01-08, after Mute and Solo

I tried the built page in Chromium, with a mouse, keys and an emulated 390-pixel touch screen. I
found nothing wrong in these:

- The pressures, flows, dry outlets and tank on all 2,068 steps of 40 random songs, against a solver
  of my own. About 2,000 random clicks, drags and keys gave no panic.
- Mute with Solo, and switches through Remove, Undo, Start over and a second tab.
- The grid's following under swipes, a held finger and two fingers. The page itself never scrolled.
- Undo while a place is lifted, links that replace edits, damaged links, a damaged saved street,
  full storage, and recording the longest song while editing it. Edits outlasted a killed browser.

I didn't try a real phone, another browser or a hidden tab. "Turns" below is
`#tune=ATwBAAUDAAwYJDACAEgDAAAABABMwAAAAAUBAAAwAAA`.

### Bugs, worst first

1. **Scrolling the grid by finger changes what's played.**
   - Input: on a touch screen, open Turns and press Play. During step 4, about half a second before
     step 5, put a finger on No. 2's empty step 5, and 0.1 s later swipe sideways.
   - Right: the grid scrolls, and step 5 is silent. SPEC.md says that taps open on exactly their
     marked steps, and a swipe marks nothing.
   - Seen, three times of three: step 5 sounds a full note, with a peak of 0.25 against 0 with no
     swipe. The row still has just 7 and 8 marked, and there's nothing to undo. The same swipe from
     No. 2's marked step 7, just before that step, silences it.
   - Input, while paused: play The Last Drop, pause on step 22, and swipe the page up or down from
     No. 3's step 3.
   - Right: only the page moves, and Play goes on from step 22 with that step's water.
   - Seen: the playhead jumps to step 3, and the tank goes from 44.9 L to 56.7 L. A sideways swipe
     moves the playhead too.
2. **Length can resize the wrong section while a song plays.**
   - Input: on Joy Street, press Play. About 6 s in, with the Verse showing, open Length. Two
     seconds later, choose 16 steps from the list that's still open.
   - Right: the Verse is resized, since the list was opened for it. A drag stays in its section for
     the same reason, and Copy a section names both of its own.
   - Seen: the Verse keeps its 32 steps, and the Chorus is cut to 16 in both of its places, with no
     notice. Undo is there, if the arranger notices.
3. **A link is dropped without a word if it's the first visit after a crash.**
   - Input: mark a step on Your Own Street, kill Chromium 1.5 s later, start it again with the same
     profile, and open Turns.
   - Right: the link opens as A Friend's Street, as README.md says, and the edit is kept. That's
     what happens after a normal exit.
   - Seen, three times of three: A Friend's Street shows for about 50 ms, and then Your Own Street
     takes its place. The edit is kept, but the link has gone from the address, Streets doesn't list
     it, and there's no notice. If there was an edited friend's street already, that's kept, and the
     link is dropped with no question left on the screen.
4. **The number of the playhead's own step can't be clicked.** The last session noticed this too.
   - Input: open Turns, and click the number 1 over the grid.
   - Right: step 1 sounds, as any step does when it's picked.
   - Seen: nothing sounds. A click on 2 sounds step 2, and a second click on 2 does nothing.

### For the owner to decide

- **An edit in another tab makes Start over final.** Edit a street, and Start over in one tab. Then
  mark a step in a second tab. Neither tab's Undo can now bring the edits back, though the question
  said "Undo brings them back, until you leave the street or reload." Should it say so, or keep
  them?
- **Start over leaves another tab's switches on.** Solo No. 2 in one tab and Start over in another,
  and the first still plays just No. 2. README.md chose that, but the ticket says that they all go
  off. They also stay on after "Replace my edits" with the link that the street came from.

## 2027-01-08, a second look

The code is as it was for the review above, so its bugs are still open. I looked where that one
didn't, in the built page in Chromium, and found nothing wrong in these:

- 48 runs of 60 random edits, drags and keys, playing and paused. After each, Undo led back to the
  first link, and Redo and a reload to the last. The grid, pipes, strip and readings matched those
  of a new tab that opened the link.
- Coming back by Back, or to a frozen tab, after another tab's edits. Closing a tab just after an
  edit. Blocked storage, which gets a notice, and copying a link over plain HTTP.
- Eight minutes each of Joy Street and The Last Drop, with no gap and little growth in memory. A
  hidden tab had no gap in 150 s while it was making sound.
- Dragging places in strips of one, two and six columns, and the tempo by finger. The grid's
  following at 320, 412 and 700 pixels, and a starved note's tip as the grid turns.

I didn't try a real phone, sound card or screen reader, or another browser.

### Bugs, worst first

1. **A recording that's asked for while another is being made is dropped without a word.**
   - Input: open `longestSong` from test/support/largest.mjs, set 50 bpm, and choose Download a
     recording. Within six seconds, remove place 12, and choose it again.
   - Right: a file of the 11 places, which is 37,432,124 bytes, or a notice that the page is busy.
   - Seen, twice of twice: the menu takes the click, and one file arrives, 13 s after the first
     request. It's the song from before the edit, at 40,819,004 bytes, and nothing says so. Asking
     for Swoon Street's recording in that time gives just the other street's file too. Joy Street
     is open to this for 1.3 s, or 3.4 s at 50 bpm.
2. **In a hidden tab, a long rest all but stops the song.**
   - Input: on Joy Street, remove place 4, set 50 bpm, solo No. 1, and press Play. Five seconds
     later, go to another tab, and stay there.
   - Right: No. 1 rests through the two Bridges, and comes back for the Ending at 76.8 s, as it does
     in a tab that's showing. The tempo hasn't changed, and the page isn't busy or frozen.
   - Seen, twice of twice: about 30 s into the rest, the song drops to one step a minute. No. 1
     still hadn't come back after 220 s.
   - Input, for a shorter rest: on Joy Street as it comes, solo No. 3, press Play, and go to another
     tab 1.5 s later.
   - Right: its first note comes at 7.7 s.
   - Seen, three times of three: it comes at 14.6 to 14.8 s, after 13 gaps of about half a second.
   - To see these, run Chromium without `--mute-audio`. With it, every hidden tab has gaps.
3. **Space doesn't play or pause after a choice from a list.**
   - Input: open Turns, click No. 1's house, choose another Pitch, and press Space.
   - Right: the music plays. README.md says that Space plays or pauses everywhere but on a place's
     dots. If lists are meant to be an exception too, it should say so.
   - Seen: the list opens again, and nothing plays. Length and the tank's list take Space too, so it
     doesn't pause either. After a choice of Length, the key 2 doesn't pick Wide main, and makes the
     section 24 steps long. In the help and in Start over's question, Space presses a button.
4. **Dig up is cut off on a narrow phone.**
   - Input: open the page on a touch screen that's 320 or 360 pixels wide.
   - Right: all three tools can be read, as they can at 390.
   - Seen: the button runs past the edge of its card, by 24 pixels at 360. At 320 just its shovel
     shows, with no label.

### For the owner to decide

- **A drag whose release never reaches the page stays open.** I pressed the right button during a
  drag on the grid, and sent no release, as a context menu may do. Moving the mouse with no button
  down then went on marking steps, and a reload lost all eight of the drag's marks. Chromium with no
  window shows no such menu, so this isn't counted as a bug. Should a drag end once no button is
  down, as the grid's following already assumes?
