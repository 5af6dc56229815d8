# Reviews

These say what was found at the time. README.md lists the three bugs that remain, as known limits,
and has the owner's answers to the questions.

## 2027-01-09, at 3e0c08b

A, B and C are the ticket's seeds, at (9000, 1300), (4600, 3300) and (6500, 2400). "The copy" is an
unchanged copy of the Long Gallery, and "the link for A" has A alone as its record.

**Tried,** on the built page in Chromium:

- Links twice, out of order, in new tabs, renamed, for two saved rooms with one layout, and damaged
  in a dozen ways. The fullest room, with 80 baits and 40 emoji for a name, opened at once.
- Two tabs in one room, with one frozen, one brought back by Back, and a name typed at full speed.
- About a thousand random steps of links, edits, walks, Undo and reloads in two tabs. No link changed
  what was saved or raised a limit, and Share always passed on the record to beat.
- Three upright phones, with a friend's record and trails, in play and in the workshop. Touch wasn't
  tried.

Outside the page, 1,500 random made rooms kept the body's length, the walls, the supply and one meal
to a bait. In 2,296 sleeps among vases, the wriggle went through none.

### Bugs

**1. Hint shows one mark for a seed and a mouse on the same spot, and that mark doesn't win.**

- Input: make an empty room and play it. Click a seed at (7800, 1600), on the bed beside the pillow.
  Pick Toy mice and click the same spot. Release, for three stars. Open Share this room in another
  browser, and press Hint.
- Right: a seed and a mouse can both be made out. The ticket says that Hint chalks exactly as many
  baits as the limit, and they win there.
- Seen: the limit is 2, and the board has a single pink cross. With a mouse laid on it, the griffin
  sits down bored, and so it does with a seed. Nothing shows that it takes one of each.

**2. Undo in another tab brings back my record, but not the friend's.**

- Input: win the copy with A and B, and open the link for A. Open the game in a second tab, which
  shows the same room. There, choose Build, paint carpet on tile (1, 1), and Undo. Look at the first
  tab.
- Right: the message and the limit of 1 are back. The ticket says that a change drops the friend's
  record "as it would mine, and Undo brings it back". README.md says that it stays in the tab that
  opened the link.
- Seen: my record and three stars are back, but the limit is 2 and the message is gone. Moving the
  second tab's seed slider up one and down again does the same. If the first tab is in another room
  during the paint and the Undo, the friend's record survives.

### For the owner to decide

1. **Should a friend's record be saved?** README.md asks this too. It matters more than a reload
   suggests, since a link that's clicked in a message usually opens a new tab. Case 4, with each link
   in a new tab, gives limits of 2, 1 and then 2, and ends on "A friend won this room with 2 baits".
   So a worse record does take the place of a better one, which the ticket says must never happen.
2. **Should a second link wipe my work in a friend's room that I haven't kept?** Open the copy's link
   for A and B, lay A, and win. Opening that link again takes away the seed, the three stars and my
   better record, and Undo is off. A replay's link wipes them too if the friend has renamed the room,
   though README.md says that only a better record does, and a saved room is matched whatever its
   name. A replay with a better record wipes trails and stars, as README.md says. The notice warns
   only of a reload or leaving.
3. **Should chalk show through a bait?** In case 1, Hint adds only two specks to the seed at A, which
   pass for its crumbs. The button seems to do nothing until A is swept up.
4. **Should a link pick the saved room that I've won?** Make two copies, leave their names, and win
   the second with A. From the Ballroom, open a link for A and B with that name. It opens the first
   copy, as README.md says, with "A friend won this room with 2 baits. Can you match it?" Share then
   sends 2, though I've won with 1.
5. **Should the old link cost me my Undo?** Win the copy, paint one tile, and open a link to the room
   as it was. It opens as a friend's room, and back in mine Undo is off, so the record and stars that
   the paint dropped can't be brought back. Leaving a room by any door does the same.
6. **Should Hint show the order?** It's needed only in an exact tie. In an empty room, seeds at
   (8200, 1000) and then (9000, 3400) win, and in the other order they don't. This one was seen in
   the rules, and not on the page.

## 2027-01-09, a second look, at 76b9aba

This one leaves friends' records and tabs to the review above, whose two bugs are still open. A, B, C
and the copy are as they are there. "The won copy" has been won with all three, so it has three
seeds, a limit of 3 and three stars.

**Tried,** on the built page in Chromium, with its own mouse, key and emulated touch events. These
held up:

- The chalk of all ten rooms, traced by mouse and by finger, exactly and with each point up to 6 cm
  off. Each time the griffin slept and broke nothing.
- Play by the keys, shortcuts behind a dialog or a menu, and a drag that's let go off the board.
- Odd links to the ten, with huge numbers, bad escapes or no baits. Rooms full of curtains, vases, or
  tables and water, which drew at 60 frames a second. Odd names, and a thirty-first room on a phone.
- Storage that's blocked, which the page warns of, and a site without HTTPS.
- Notes are played during a replay, and none while it's muted. Nobody has listened to them.

No real phone or other browser was tried.

### Bugs

**1. One drag of a supply slider can lose baits, the record and the stars, though it ends where it
began.**

- Input: in a window of 1920 by 950, open the won copy and choose Build. Click in Name. With the
  mouse, press the Seed slider's track at 1, drag to 20, and let go.
- Right: nothing changes, since the supply was 20 and is 20. That's what happens if Name wasn't
  clicked first. README.md also says that moving a slider is one step of Undo.
- Seen: B and C are gone, and so are the record and the stars, and that's saved. One Undo gives a
  supply of 1, and it takes a second to bring them back. After a reload they're lost for good. A drag
  loses the baits and takes two steps after a click on the board or the other slider, too.

**2. On a phone, a swipe to scroll that starts on a slider changes the supply, and drops the record.**

- Input: at 360 by 640, open the won copy and choose Build. Scroll to the sliders. Put a finger on
  the left end of Seed's track, and swipe straight down to scroll back to the board.
- Right: the page scrolls and the room stays as it was. A swipe on the board paints, so the page has
  to be scrolled from below it, where the sliders span most of its width.
- Seen: the page scrolls, and the supply goes from 20 to 1. B, C, the record and the stars go, with no
  word of it. Starting further right made it 31, which keeps the baits but drops the rest, and that's
  saved. Only Undo brings them back, before a reload or another room.

**3. One click paints two tiles in a room that's been won.**

- Input: use a window of 1280 by 800, with scroll bars that take up space. Win an empty room with A,
  and choose Build. With Wall in hand, click at (7920, 3400), and keep the mouse still.
- Right: tile (19, 8) is wall, and no other. That's what happens in a room that hasn't been won.
- Seen: (19, 8) and (20, 8) are both wall. On the press, a scroll bar appears and the board shifts
  under the mouse. At 1366 by 768 and 1440 by 790, a click at (7950, 3400) does the same.

**4. If the browser won't copy a link, the link can't be read, and its message can't be closed.**

- Input: deny the site the clipboard. At 360 by 640, win the copy with A, and press Share this room.
  Then go back to the trails.
- Right: the whole link can be seen and copied by hand, and the message can be closed.
- Seen: "This browser wouldn't copy the link. Here it is:" has the link on one line of about 4,000
  px, which runs off the screen and doesn't scroll. The close button is at its far end. The message
  stays, over Release the griffin. In a window of 1280 by 800 the button is off the screen too.

**5. The walls, the floor and the bed vanish when the browser resets its graphics.**

- Input: open the Long Gallery with the canvas drawn by the GPU, and restart the GPU process, as a
  driver's reset would. Here that was the DevTools command `Browser.crashGpuProcess`.
- Right: the whole room is drawn again, once the browser has restored the canvas.
- Seen: the griffin, the vases, the baits and the chalk come back, on an empty background. The walls,
  table, pool and bed stay invisible through a whole walk. Going to another room brings them back.

**6. Play in My rooms does nothing for the room that you're building.**

- Input: make a room, open My rooms, and press its picture, which is labeled "Play" and its name.
- Right: the room is ready for bait, as it is when that's pressed from any other room. README.md says
  that the list is there to play a room, and it has a separate button to change one.
- Seen: the list closes on the workshop, with Wall still in hand.

### For the owner to decide

1. **Should a win count before its replay has ended?** Win the copy with A and B, and send it. The
   friend lays A, releases, and presses Share while the griffin is still walking. For me that plays a
   three-star walk with 1 bait, above "This room's record is 2 baits", and there's no message that
   I've been beaten. Going back to the trails before the end also gives no stars and no record.
2. **Should a curtain join one that hangs from wall to wall?** In an empty room, paint curtain from
   (10, 1) to (10, 13), and from (1, 6) to (9, 6). The second stops 16 cm short of the first, and the
   eagle sees a seed at (4140, 2530) through the gap. Two that meet in the open do join.
3. **Should a link to one of the ten be refused if it's been cut short?** `#gallery/s9000x1300`
   without its last two digits plays a walk with no bait, and says nothing of damage. A made room's
   link is refused.
