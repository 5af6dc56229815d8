# Two Baits for a Griffin

This is a puzzle game in a web page. A griffin's eagle half follows birdseed, its lion half follows
toy mice, and they share one long, stiff body. You're its keeper, and you draw a trail for each half
to lead it to bed through ten rooms of a palace. The Chamberlain bills you for the vases. You can
also build rooms of your own, and challenge a friend with a link.

## Run it, and win the first room

You need Stet, and Node 22.15 or later. In this folder, run:

    stet run

1. Open http://127.0.0.1:8080. You're in the Long Gallery, with two dashed lines chalked on the
   floor.
2. Press **Birdseed**, and drag along the yellow line from the griffin's beak to the arrow.
3. Press **Toy mice**, and drag along the pink line in the same way.
4. Press **Release the griffin**. It walks to bed, the page says "Fast asleep", and you have two
   stars.

The third star takes fewer baits. To see how few will do, open
http://127.0.0.1:8080/#gallery/s9000x1300, which plays a friend's walk with a single seed.

## How to play

Drag on the floor to lay a trail, or click to lay one bait. A dotted line shows what each half will
go for first. **Move** and **Sweep** mend a trail, and **Hint** chalks one that works. Once you've
released the griffin, you can wind the replay either way, and **Share** copies a link to it.

**Make a room** opens the workshop, and the last door, **My rooms**, lists the rooms that you've
made. The handbook, under the question mark, lists the keys.

## Rules that must always hold

1. Each half heads for the nearest uneaten bait of its own kind that it can see.
2. Every bait is eaten at most once, and comes from a fixed supply.
3. The body keeps its length and never passes through a wall, in every room that can be made.
4. Opening a link never changes your saved rooms, trails or stars. Nor does anything that you do
   with its trails, unless you choose **Keep these trails**.
5. Whenever the trails on the floor are still a friend's, the page says so.
6. Any room that a link opens can be won with three stars.
7. In a room that you've saved, a link's record never takes the place of a better one.
8. Whenever a made room has a limit, Hint chalks exactly that many baits, and they win there. It
   shows a mark that you can make out for each of them.
9. Saving one room never loses another, even from a second tab.
10. A swipe that scrolls the page, or a slider's drag that ends where the supply began, never
    changes a room, its trails, its record or its stars.
11. A click that doesn't move paints one tile at most.

## The other rules

### The walk

- Sight has no range and goes all round. Walls and curtains block it, and tables, water, vases and
  the griffin don't. Of two baits that are equally near, the one that was laid first wins.
- A half that sees no bait is dead weight, which the other drags or shoves.
- A half eats only the bait that it's heading for, once it's within 20 cm, so it takes one bite a
  step at most. There are sixty steps in a second.
- Walls, tables and water block the way. Vases don't, but they break at a touch, and each goes on
  the bill once.
- The griffin sleeps when both ends are on the bed and its head touches the pillow, which is when
  the eagle's end is no more than 15 cm off it, across the room and down it.
- It sulks when neither half sees bait, when it has stopped getting anywhere, or after twenty
  seconds without a bite. It has stopped if forty steps without a bite leave both ends within 3 cm
  of where they were.

### Laying bait

- Bait goes on open floor. None is laid within 24 cm of another of its kind, or of the half that
  eats it.
- Move shifts a bait by as far as the hand has gone, so a click changes nothing. Where there's no
  space, the bait waits at the last place that had some.

### Stars and records

- A room gives one star for bed, a second for breaking nothing, and a third for doing that within
  its limit of baits. Bait that's laid counts, whether or not it's eaten.
- A walk counts only once its replay has reached the end, so a link that's shared before then has
  the earlier record. A drag of the replay's slider that has shown the end counts when it's let go.
- A made room's **record** is your walk with the fewest baits that reached bed and broke nothing,
  and the earlier wins a tie. It outlasts changes to the trails.
- The record to beat is yours, or a friend's if that's better. Its count is the third star's limit,
  Hint chalks its baits, and both kinds of Share pass it on. Until there is one there's no limit, so
  the first clean win earns all three stars.
- Any change to a room but its name drops its stars, your record and a friend's.
- A made room's stars don't count toward the palace's thirty.

### Hint

- A dashed line is a trail to drag. A single seed is a yellow diamond and a single mouse is a pink
  square, each with a cross on its spot. Both show on one spot, and round any bait that's there.
- Marks of one kind within 12 cm of the first show as one, with a count.
- While there are diamonds or squares, a seed and a mouse that would hide each other are drawn up to
  9 cm aside.
- The marks are hidden until you ask, except in the first room. They don't show the order of the
  baits, which matters only in an exact tie.

### The workshop

- You can have thirty rooms. **My rooms** lets you play, rename, change or, after a confirmation,
  delete one. The palace's ten can only be copied.
- A new room is empty, with 20 of each bait, or is a copy of the one that you're in, even a
  friend's. A copy has its original's supply, but not its trails, record or stars.
- A room is 24 by 15 tiles of 40 cm, and its outer ring is wall. It has 0 to 40 each of seed and
  mice.
- A name has 1 to 40 Unicode code points, once the spaces at its ends are dropped. While what's
  typed is no name, the room keeps the one that it had.
- A click or a drag paints floor, wall, table, water, curtain, carpet or a vase, one thing to a
  tile. Paint skips the griffin, the bed and the outer wall.
- A curtain across a doorway hangs from wall to wall, even over a single tile, and no other joins
  it, so the griffin may see through the gap. Elsewhere a curtain joins those beside it, or else
  stands out from a wall.
- The griffin covers four tiles in a line, and the bed five by two. Pick one, and drag it or click
  where it should go. It stops at the outer wall, and waits if the other is in its way. It clears
  the tiles that it lands on, and not those that it's carried over.
- The four arrows face the griffin or the bed, which turns about its middle, or as near as there's
  space.
- One button goes between building and playing. Changing the room takes off the baits that have lost
  their space, and then the last laid of any over the supply. That goes for a friend's trails too,
  which stay on the floor while you build.

### Links

A link can bring three things that are a friend's: their trails, their room and their record.

**Sending.** A replay's **Share** copies a link that plays the same walk. **Share this room** copies
one that opens a made room with no bait laid. Either link to a made room needs a record, holds the
room, its name and that record, and is under 2,000 characters. If the browser won't copy a link, a
dialog shows it, selected, to copy by hand.

**Opening.**

- A link to a made room is refused as damaged if the room breaks the workshop's rules, or its record
  doesn't win there. A link to one of the ten that's been cut short is refused only if what's left
  can't be read.
- If you've saved a room with the same layout and supply, the link opens that one, with your name
  for it, your trails and your stars. Of several, it opens one of the same name, or else the one
  that's open, or else the oldest, whichever you've won.

**A friend's trails.**

- They stay the friend's through every change, including Clear. You can release and share them, but
  they aren't saved, and earn no stars and no record. A reload, or leaving the room, drops them.
- **Keep these trails** saves them as yours, as they stand, and the page says beforehand if that
  replaces your own. **Put mine back** returns to your saved trails. Either button ends a replay.
- They also become yours if they ever match your saved trails exactly, with the same baits in the
  same order, whether by a link, a change or another tab's save.
- Once they're yours, they count from the next release on. A link's own replay never counts.

**A friend's room** is one that you haven't saved, and the page says so.

- You can play it for stars and beat its record, but a reload or leaving drops it all.
- **Keep this room** adds it to yours, with your trails, your stars and the better record, and
  replaces nothing. Only then can you change it. Keeping a friend's trails keeps their room too, so
  with thirty rooms you can keep neither.
- Another link to the room starts it afresh. A replay's link leaves your trails and stars there,
  unless it brings a new name or a better record.

**A friend's record.**

- If a link opens one of your saved rooms, and its record has fewer baits than the one to beat, or
  there's none, the friend's becomes the one to beat. The page says so, with their count.
- Once your own trails reach bed and break nothing with as few baits or fewer, that walk is the
  record, and the message goes. A walk that beats only your own record is still saved as yours.
- A friend's record isn't saved. It stays in the tab that opened the link, even while you're in
  other rooms, and even if you undo the link or choose Put mine back.
- A link's record is compared only with yours and with those that its tab remembers. So after a
  reload, or in the new tab that a link usually opens, a worse link can follow a better one.

### Undo

- Each stroke or change is one step, and Undo brings back all that it took away, records included.
  Typing a name, or moving a slider by the keys, is one step however long it goes on.
- Opening a link, Keep these trails and Put mine back are each a step. Undoing Keep saves your
  earlier trails again, and leaves the friend's on the floor.
- A link takes the place of one that you haven't changed, so your own trails are one Undo away
  however many you open in a row.
- Making, keeping and deleting a room aren't steps, so undoing Keep these trails leaves their room
  saved.
- Leaving a room, even by a link, ends its Undo.

### Saving, and other tabs

- Your stars, trails and rooms are saved in the browser as you work. If it blocks that, the page
  warns you, and you can still play.
- A reload comes back to the room that was last entered, or the made room that was last changed.
- Two tabs in one room show the same saved trails, and a change in one clears the other's Undo. A
  friend's trails stay on the floor through that, as you've changed them.
- If another tab changes the room, a replay of the old one ends. If it deletes the room, you're
  taken to the first of the ten. If both change one room in the same instant, the later change wins.

### Pointers, keys and phones

- One pointer at a time draws or drags a supply, and the others are ignored until it's done. Nothing
  that a stroke does moves the board or changes its size before it's let go.
- A tap or a drag on a supply's slider counts only where it's let go, and nothing is saved before
  that. Escape calls it off, and so does a swipe that scrolls.
- A click or a tap on the board ends a replay. A swipe only scrolls, even from the replay's slider.
- A shortcut acts once for each press. Only Undo, Redo and the arrows repeat while they're held.
- On an upright phone, from 360x640 to 430x932, opening the page, a room or a link shows the whole
  board, uncovered and at least 380 px tall, with the main button, any notice, any friend's record
  and, outside a replay, the tools. The story is a scroll away, and so are the workshop's name,
  supply and Undo. Leaving a replay scrolls back to the board.

## Known limits

- If another tab changes the room that's open here and then undoes that, your own record comes back,
  but this tab forgets the friend's.
- When the browser resets its graphics, the walls, the floor and the bed vanish until you change
  rooms. The DevTools command `Browser.crashGpuProcess` brings that about.
- **Play** in My rooms leaves you in the workshop if you're already building that room.
- Hint's marks are hard to tell apart when many baits are packed closely.
- The first room runs off the side of a window that's 280 px wide.
- The game has only been tried in Chromium, with touch emulated, and never on a real phone. Stet's
  pages are experimental.

## What's proved, and what's only tested

The proofs are mostly about site/src/rules, and cover every room and every way of laying bait. They
follow a walk from the room's furnishings and a list of baits to its bill and its stars. They say
nothing of a call that panics, of what's drawn, or of what's saved and read back.

| Subject | What's proved | What's only tested |
|-|-|-|
| Choosing a bait | At every step, a half's goal is the nearest uneaten bait of its kind in sight, the earlier laid in a tie, and it has no goal only if it can see none. A bait is hidden exactly when the straight line to it touches a wall or a curtain. | The half then moves toward its goal. On open floor, each step is compared with a plain model of the two pulls. |
| Eating | No bait is eaten twice. One is eaten on a step exactly when a half was heading for it, and ends that step within 20 cm of it. | |
| The supply | No trails have more seed or mice than their room allows, even from a link or a saved game, and no other baits are eaten. A list of baits within the supply is laid just as it is, if each is on the floor, outside the curtains and over 10 cm from all that's solid. | |
| The body | Its ends are always 1,200 mm apart, give or take 2 mm. No point of its spine is ever in a wall, a table or a pool, at a step or on the straight way between two. | It slides, turns and gets through doors. Its flesh keeps off all that's solid, but for a squeeze of under 15 mm in the ten rooms. A made room can wedge it harder, and 23 mm has been seen. |
| The end of a walk | Every walk ends, on the first step on which the griffin is in bed or has cause to sulk. It's asleep exactly when it's in bed, and otherwise the reason that's recorded is true. The wriggle to the middle of the bed keeps the spine's margin from all that's solid. | The page gives the right words for each reason. The wriggle, which comes after the walk and breaks nothing, keeps off the vases that still stand. |
| Vases and the bill | A vase is listed as broken, once, at the first step at which its middle is within 28 cm of the spine, and never otherwise, so a graze between two steps doesn't count. The bill at any step charges once for each vase that's broken by then, at its kind's price, and its lines add up to its total. | The prices and the order of the lines are right. |
| Stars | A walk has one for sleep, two if it also touched no vase, and three if no more baits were laid than the limit that it's scored against. | The page uses the room's own limit, keeps the best, and gives none for a link. |
| Move and Sweep | A press with Move changes nothing. A drag puts the bait just as far from where it began as the hand has gone, or leaves it be if there's no space, and changes no other. A sweep takes just the baits within its reach. | The right bait is picked up and let go, and a drag becomes the right baits and sweeps. |
| Layouts | In every layout, even a link's, the outer ring is wall, the griffin and the bed are inside it on bare floor and share no tile, and there are at most 40 of each bait. Paint changes just its own tile. A piece goes where it's put if there's space, and changes no tile that it doesn't cover. | Tiles and the ten maps are read as the right furnishings, which the rows above rely on. The pieces' sizes, the space that they need, dragging, facing and curtains follow the rules. A change of room takes off the same baits as a plain model does. |
| Your record | A walk that's scored becomes your record exactly when it's in this very room, sleeps, breaks nothing, and has fewer baits than any record of yours so far. A new name keeps the record and the stars, and a new layout or supply drops them. | The page scores the right walks, and Undo brings back what it should. |
| Hint | Whenever a made room has a record to beat, the limit is its count of baits, and those baits earn three stars there. The counts of Hint's marks add up to the record's seed and to its mice. Each bait has a mark of its kind within 12 cm, each mark is at one of them, and no two marks of a kind are within 12 cm. | The marks, their counts and the baits are drawn so that they can be made out, and the marks are hidden until you ask. |
| A friend's trails | Laying or changing them leaves your own as they were, and laying a link's trails saves no trails and changes no saved room. They count as a friend's until they're exactly yours, and stay on the floor when another tab's trails replace your own. | The page saves and scores just your own, and the notice, its buttons and Undo work. |
| A link's room | Every link that's accepted has a record whose baits fit its room and its supply, and earn three stars there. | A sound link is read, gives back what was sent and is short enough. It opens the right saved room, and saves nothing. |
| A friend's record | It takes over exactly when it wins in that room, and has fewer baits than the one to beat or there's none. That leaves your own record and stars as they were. It goes once a walk that's scored wins with as few baits, which is then the record, and no other walk changes it. A new name keeps it, and a new layout or supply drops it. | It's never saved, and it lasts through this tab's Undo, visits to other rooms, and another tab's trails and walks. The message shows, and Share passes the record on. |
| Sliders | Pressing a supply's slider, dragging it and calling that off save no room. Dragging the replay's slider scores no walk. | The page tells a drag from a swipe, and does the right thing when one is let go. |
| Deleting | The page deletes a room only after a confirmation. | |

Two of those proofs rest on a check that runs every time.

- **The body is checked on every step.** Floating-point code proposes a step, and a whole-number
  check refuses a bad one, so the griffin stays put. It's proved that the check takes a step exactly
  when that moves each end by 4 cm at most, keeps the length, and leaves the spine over 10 cm from
  all that's solid, measured across the room and down it. Wing tips, claws and the tail are only
  drawn, and may brush over things.
- **A record is checked by walking it** before it's taken. So it's proved to win only as it was
  laid, to the millimeter and in the same order. Nothing proves that you can copy it from the chalk.

All the rest is only tested, including saving, two tabs, the board holding still under a press, and
what the page shows. The tests make random runs of links, edits and Undo, try sixty sizes of window
and six of upright phone, and play every room both along its chalk and for three stars. They check
which sounds are due, but nobody has listened to them.

## Working on the code

    stet run --watch     # serves the page, and follows your edits
    stet test --scripts  # needs Chromium
    stet prove
    stet release         # writes the site to site/dist

| In site/src | What's there |
|-|-|
| rules/ | This is the game itself, with no vars or views. Start at walk.stet, or for the workshop at layout.stet and made_room.stet. |
| levels.stet, levels/ | These have the ten rooms, as maps made of characters, and their hints and stories. |
| keeper.stet, history.stet | These hold the open room, its baits and its Undo, and never save. |
| edits.stet | This makes every change to the open room that's saved. |
| presses/ | This follows pointers and keys. gesture.stet says which code is in charge of what. |
| doors.stet, places.stet, other_tabs.stet | These enter rooms, load them, and follow what other tabs do to them. |
| sharing.stet, friends.stet | These copy and open links, and look after what a link brings. |
| playback.stet, workshop.stet, hint.stet | These hold the replay, the builder's tools and Hint's switch. |
| progress.stet, my_rooms.stet | These are the browser's storage. |
| app.stet, views/, art/ | These are the markup and the drawing on the canvas. |

The page's tests share helpers.tests, and rules/helpers.tests has the sample baits and rooms.
test/real_browser.mjs tries the built site with what a page test can't have: scroll bars that take
up space, a clipboard that's really denied, and a pen.

The page uses Stet's look, icons, dialog, menus, toasts, tooltips, shortcuts and extra/undo. The
bill is a few labeled sums on a paper slip, with nothing to sort or select, so it's a `<dl>` and not
extra/data_table. Nor is My rooms, which is a grid of pictures. A drag has to lay bait and not pan
the room, so there's no extra/zoomable. A toast holds only plain text, so a link that wasn't copied
is in a dialog. A slider has one knob, so it's the browser's own and not widgets/range_slider.
