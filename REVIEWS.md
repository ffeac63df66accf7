# Reviews

## 2027-01-08, after Mute and Solo

I tried the built page in Chromium, with a mouse, keys and an emulated 390-pixel touch screen. I
found nothing wrong in these:

- The pressures, flows, dry outlets and tank on all 2,068 steps of 40 random songs, against a solver
  of my own. About 2,000 random clicks, drags and keys gave no panic.
- Mute with Solo, and switches through Remove, Undo, Start over and a second tab.
- The grid's following under swipes, a held finger and two fingers. The page itself never scrolled.
- Undo while a place is lifted, links that replace edits, damaged links, a damaged saved street,
  full storage, and recording the longest song while editing it. Edits outlasted a killed browser.

I didn't try a real phone, another browser or a hidden tab. "Turns" below is
`#tune=ATwBAAUDAAwYJDACAEgDAAAABABMwAAAAAUBAAAwAAA`.

### Bugs, worst first

1. **Scrolling the grid by finger changes what's played.**
   - Input: on a touch screen, open Turns and press Play. During step 4, about half a second before
     step 5, put a finger on No. 2's empty step 5, and 0.1 s later swipe sideways.
   - Right: the grid scrolls, and step 5 is silent. SPEC.md says that taps open on exactly their
     marked steps, and a swipe marks nothing.
   - Seen, three times of three: step 5 sounds a full note, with a peak of 0.25 against 0 with no
     swipe. The row still has just 7 and 8 marked, and there's nothing to undo. The same swipe from
     No. 2's marked step 7, just before that step, silences it.
   - Input, while paused: play The Last Drop, pause on step 22, and swipe the page up or down from
     No. 3's step 3.
   - Right: only the page moves, and Play goes on from step 22 with that step's water.
   - Seen: the playhead jumps to step 3, and the tank goes from 44.9 L to 56.7 L. A sideways swipe
     moves the playhead too.
2. **Length can resize the wrong section while a song plays.**
   - Input: on Joy Street, press Play. About 6 s in, with the Verse showing, open Length. Two
     seconds later, choose 16 steps from the list that's still open.
   - Right: the Verse is resized, since the list was opened for it. A drag stays in its section for
     the same reason, and Copy a section names both of its own.
   - Seen: the Verse keeps its 32 steps, and the Chorus is cut to 16 in both of its places, with no
     notice. Undo is there, if the arranger notices.
3. **A link is dropped without a word if it's the first visit after a crash.**
   - Input: mark a step on Your Own Street, kill Chromium 1.5 s later, start it again with the same
     profile, and open Turns.
   - Right: the link opens as A Friend's Street, as README.md says, and the edit is kept. That's
     what happens after a normal exit.
   - Seen, three times of three: A Friend's Street shows for about 50 ms, and then Your Own Street
     takes its place. The edit is kept, but the link has gone from the address, Streets doesn't list
     it, and there's no notice. If there was an edited friend's street already, that's kept, and the
     link is dropped with no question left on the screen.
4. **The number of the playhead's own step can't be clicked.** The last session noticed this too.
   - Input: open Turns, and click the number 1 over the grid.
   - Right: step 1 sounds, as any step does when it's picked.
   - Seen: nothing sounds. A click on 2 sounds step 2, and a second click on 2 does nothing.

### For the owner to decide

- **An edit in another tab makes Start over final.** Edit a street, and Start over in one tab. Then
  mark a step in a second tab. Neither tab's Undo can now bring the edits back, though the question
  said "Undo brings them back, until you leave the street or reload." Should it say so, or keep
  them?
- **Start over leaves another tab's switches on.** Solo No. 2 in one tab and Start over in another,
  and the first still plays just No. 2. README.md chose that, but the ticket says that they all go
  off. They also stay on after "Replace my edits" with the link that the street came from.
