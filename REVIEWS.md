# Reviews

## 2027-01-09, at 3e0c08b

A, B and C are the ticket's seeds, at (9000, 1300), (4600, 3300) and (6500, 2400). "The copy" is an
unchanged copy of the Long Gallery, and "the link for A" has A alone as its record.

**Tried,** on the built page in Chromium:

- Links twice, out of order, in new tabs, renamed, for two saved rooms with one layout, and damaged
  in a dozen ways. The fullest room, with 80 baits and 40 emoji for a name, opened at once.
- Two tabs in one room, with one frozen, one brought back by Back, and a name typed at full speed.
- About a thousand random steps of links, edits, walks, Undo and reloads in two tabs. No link changed
  what was saved or raised a limit, and Share always passed on the record to beat.
- Three upright phones, with a friend's record and trails, in play and in the workshop. Touch wasn't
  tried.

Outside the page, 1,500 random made rooms kept the body's length, the walls, the supply and one meal
to a bait. In 2,296 sleeps among vases, the wriggle went through none.

### Bugs

**1. Hint shows one mark for a seed and a mouse on the same spot, and that mark doesn't win.**

- Input: make an empty room and play it. Click a seed at (7800, 1600), on the bed beside the pillow.
  Pick Toy mice and click the same spot. Release, for three stars. Open Share this room in another
  browser, and press Hint.
- Right: a seed and a mouse can both be made out. The ticket says that Hint chalks exactly as many
  baits as the limit, and they win there.
- Seen: the limit is 2, and the board has a single pink cross. With a mouse laid on it, the griffin
  sits down bored, and so it does with a seed. Nothing shows that it takes one of each.

**2. Undo in another tab brings back my record, but not the friend's.**

- Input: win the copy with A and B, and open the link for A. Open the game in a second tab, which
  shows the same room. There, choose Build, paint carpet on tile (1, 1), and Undo. Look at the first
  tab.
- Right: the message and the limit of 1 are back. The ticket says that a change drops the friend's
  record "as it would mine, and Undo brings it back". README.md says that it stays in the tab that
  opened the link.
- Seen: my record and three stars are back, but the limit is 2 and the message is gone. Moving the
  second tab's seed slider up one and down again does the same. If the first tab is in another room
  during the paint and the Undo, the friend's record survives.

### For the owner to decide

1. **Should a friend's record be saved?** README.md asks this too. It matters more than a reload
   suggests, since a link that's clicked in a message usually opens a new tab. Case 4, with each link
   in a new tab, gives limits of 2, 1 and then 2, and ends on "A friend won this room with 2 baits".
   So a worse record does take the place of a better one, which the ticket says must never happen.
2. **Should a second link wipe my work in a friend's room that I haven't kept?** Open the copy's link
   for A and B, lay A, and win. Opening that link again takes away the seed, the three stars and my
   better record, and Undo is off. A replay's link wipes them too if the friend has renamed the room,
   though README.md says that only a better record does, and a saved room is matched whatever its
   name. A replay with a better record wipes trails and stars, as README.md says. The notice warns
   only of a reload or leaving.
3. **Should chalk show through a bait?** In case 1, Hint adds only two specks to the seed at A, which
   pass for its crumbs. The button seems to do nothing until A is swept up.
4. **Should a link pick the saved room that I've won?** Make two copies, leave their names, and win
   the second with A. From the Ballroom, open a link for A and B with that name. It opens the first
   copy, as README.md says, with "A friend won this room with 2 baits. Can you match it?" Share then
   sends 2, though I've won with 1.
5. **Should the old link cost me my Undo?** Win the copy, paint one tile, and open a link to the room
   as it was. It opens as a friend's room, and back in mine Undo is off, so the record and stars that
   the paint dropped can't be brought back. Leaving a room by any door does the same.
6. **Should Hint show the order?** It's needed only in an exact tie. In an empty room, seeds at
   (8200, 1000) and then (9000, 3400) win, and in the other order they don't. This one was seen in
   the rules, and not on the page.
