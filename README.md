# Two Baits for a Griffin

A puzzle in a web page. The griffin's eagle half follows birdseed, its lion half follows toy mice,
and they share one long, stiff body. Draw a trail for each, let it go, and watch the replay as it
squeezes through ten rooms of a palace toward its bed. The Chamberlain bills you for the vases.

    stet run --watch    # serves it at http://127.0.0.1:8080, and needs Node 22.15 or later
    stet test --scripts # the page's tests need Chromium
    stet prove
    stet release        # writes the site to site/dist

It's written in Stet, whose pages are experimental. It has only been tried in Chromium.

## How to play

Pick **Birdseed** or **Toy mice**. Drag on the floor to lay a trail, or click to lay one piece. A
dotted line shows what each half will go for first. **Move** and **Sweep** mend a trail, and
**Hint** chalks one that works. Then **Release the griffin**. You can wind the replay either way,
and **Share** copies a link that plays the same walk for a friend.

Hint marks a single seed with a yellow diamond and a single mouse with a pink square, each with a
cross on its spot. Both show on one spot, and round any bait that's there. Marks of one kind within
12 cm of the first show as one, with a count. While there are such marks, a seed and a mouse that
would hide each other are drawn up to 9 cm aside. If the browser won't copy a link, a dialog shows
it, selected, to copy by hand.

A room gives one star for bed, a second for breaking nothing, and a third for doing that with few
baits. Stars, trails and the rooms that you make are kept in the browser. The handbook, under the
question mark, lists the keys.

## A friend's link

Two things must always hold. Nothing that you do with a link's trails changes your saved trails or
your stars, unless you choose **Keep these trails**. And whenever the trails on the floor are still
a friend's, the page says so.

- A link's trails stay the friend's through every change, including Clear. You can release and share
  them, but they aren't saved and add no stars to the room. A reload, or leaving the room, drops them.
- **Keep these trails** makes them yours as they stand, and saves them. The page says beforehand if
  that replaces trails of your own. They earn stars from the next release on.
- **Put mine back** returns to your saved trails. Either button ends a replay.
- Opening a link, each change, and each of those buttons is one step of Undo. Undoing Keep saves your
  earlier trails again, and leaves the friend's on the floor. A link takes the place of one that you
  haven't changed, so your own trails are one Undo away however many you open in a row.
- If a link, or a change to one, leaves exactly your saved trails on the floor, they're yours. That
  means the same baits in the same order, since the order settles a tie. They earn stars from the
  next release on, and not from the link's own replay.
- If another tab saves the room, the friend's trails stay as you've changed them, and yours are
  what that tab saved. If it saved those very trails, they earn stars from the next release on.

## The workshop

These must always hold:

- Any room that a link opens can be won with three stars.
- Opening a link never changes your saved rooms, trails or stars, and saving one room never loses
  another, even from a second tab.
- In every room that can be made, the griffin keeps its length and never passes through a wall.
- A swipe that scrolls the page, or a slider's drag that ends where the supply began, never changes
  a room, its trails, its record or its stars.
- Hint shows a mark that you can make out for every bait of the record.
- A click that doesn't move paints one tile at most.

**Making.** **Make a room** opens the workshop on an empty room, or on a copy of the one you're in,
without its trails, record or stars. The ten never change. Yours are saved as you work, and the last
door, **My rooms**, lists them to play, rename, change or, after a confirmation, delete. You can have
thirty.

- A room is 24 by 15 tiles of 40 cm, and its outer ring stays wall. It has a name of 1 to 40
  characters, and 0 to 40 each of seed and mice.
- A click or a drag paints floor, wall, table, water, curtain, carpet or a vase, one thing to a tile.
  A curtain across a doorway hangs from wall to wall, even over a single tile.
- The griffin covers four tiles in a line, and the bed five by two. Pick one, and drag it or click
  where it should go. The four arrows face it. It clears the tiles that it lands on, and not those
  that it's carried over. The two can't overlap each other or the outer wall, and paint skips them.
- One button goes between building and playing. Changing the room takes off the baits that have lost
  their space, and then the last laid of any over the supply.
- Each stroke or change is one step of Undo, which brings back all that it took away.
- A tap or a drag on a supply's slider counts only where it's let go, and nothing is saved before
  that. Escape calls it off, and so does a swipe that scrolls.
- Nothing that a stroke does moves the board or changes its size before it's let go.

**The record** is the room's walk with the fewest baits that reached bed and broke nothing, and the
earlier wins a tie. A friend's trails can't set it until they're kept. It outlasts changes to the
trails. Unless a friend has beaten it, its count is the third star's limit, and **Hint** chalks its
baits. Any change to the room but its name drops the record and the stars. These stars don't count
toward the palace's thirty.

**Sending.** **Share this room** copies a link of under 2,000 characters that holds the room, its
name and its record. A replay's **Share** holds the trails too. Both need a record.

- A room's link opens with no bait laid, and the record hidden until Hint. The page says that it's a
  friend's room and isn't saved. You can play it for stars, but a reload or leaving drops it all.
- **Keep this room** adds it to yours, with your trails and stars there, and replaces nothing. Only
  then can you change it. Keeping a friend's trails keeps their room too.
- If you've saved a room with the same layout and supply, the link opens that one, with your name for
  it, your trails and your stars. A link's trails are a friend's there, as they are in the ten.
- A link is refused as damaged if its room breaks these rules, or its record doesn't win there.

## When a friend beats your record

Two things must always hold. Whenever a made room has a limit, Hint chalks exactly that many baits,
and they win there. And in a room that you've saved, a link's record never takes the place of a
better one.

If either kind of link opens one of your saved rooms, and its record has fewer baits than the one to
beat, or there's none, the friend's record becomes the one to beat. A tie or a worse one changes
nothing.

- The page says so, with the friend's count. That's the third star's limit, and your walks are scored
  against it. **Hint** chalks their baits once you ask, and both kinds of Share pass their record on.
- Once your own trails reach bed and break nothing with as few baits or fewer, that walk is the
  record, and the message goes. A friend's trails have to be kept first, and a link's own replay
  counts for nothing.
- Any change to the room but its name drops the friend's record, and Undo brings it back. Undoing a
  link, or **Put mine back**, leaves it standing.
- **A friend's record isn't saved,** because opening a link never changes your saved rooms. It stays
  in the tab that opened the link, even while you're in other rooms. After a reload, or in another
  tab, the one to beat is your own until you open their link there.
- Your stars stay, and your own record is saved as before, even if it's set by a walk that doesn't
  match the friend's.

## Known limits

- If another tab changes the room that's open here and then undoes that, your own record comes back
  but this tab forgets the friend's.
- When the browser resets its graphics, the walls, the floor and the bed vanish until you change
  rooms.
- **Play** in My rooms leaves you in the workshop if you're already building that room.

## What the owner has settled

- A friend's record isn't saved. A link's record is compared only with yours and with those that its
  tab remembers, so after a reload, or in a new tab, a worse link can follow a better one.
- In a friend's room that you haven't kept, another link to the room, or a replay's link with a new
  name or a better record, starts it afresh.
- A link picks among matching rooms by name, and not by which you've won. Leaving a room, even by a
  link, ends its Undo.
- Hint doesn't show the order of the baits.
- A win counts only once its replay has reached the end.
- A curtain doesn't join one that hangs from wall to wall.
- A link to one of the ten that's been cut short is refused only if what's left can't be read.

## The rules, and what's proved

The proofs are mostly about site/src/rules, and cover every room and every way of laying bait. They
follow a walk from the room's furnishings and a list of baits to its bill and its stars, and they
cover a made room's limits and records. They say nothing of a call that panics, of what's drawn, or
of what's saved and read back.

| The brief's rule | Proved | Only tested |
|-|-|-|
| Each half heads for the nearest uneaten bait of its own kind that it can see. | At every step that bait is the half's goal, the earlier laid if two are equally near, and it has no goal only if it can see none. A bait is hidden exactly when the straight line to it touches a wall or a curtain. | That the half then moves toward its goal. On open floor, each step is compared with a plain model of the two pulls. |
| Every bait is eaten at most once. | No bait is eaten twice. One is eaten on a step exactly when a half was heading for it, and ends that step within 20 cm of it. | |
| Bait comes from a fixed supply. | No plan has more seed or mice than its room allows, even one from a link or a saved game, and only a plan's baits are eaten. A list of baits within the supply is laid just as it is, if each is on the floor, outside the curtains and over 10 cm from all that's solid. | |
| The body keeps its length. | Its ends are always 1,200 mm apart, give or take 2 mm for rounding. | |
| It never passes through a wall. | No point of its spine is ever in a wall, a table or a pool, at a step or on the straight way between two steps. | That the flesh around the spine keeps off their sides and corners too, but for a squeeze of under 15 mm. In all ten rooms, it's rammed into them and walked on random baits. A made room can wedge it harder, and 23 mm has been seen. Also that the body slides, turns and gets through doors. |

The last two hold because they're checked on every step. Floating-point code proposes a step, and a
whole-number check refuses one that would break either rule, so the griffin stays put. It's that
check which is proved: it takes a step exactly when that moves each end by 4 cm at most, keeps the
length, and leaves the spine over 10 cm from all that's solid. Those distances are measured across
the room and down it. Wing tips, claws and the tail are only drawing: they tuck in near things, but
may brush over them.

| The game's own rule | Proved | Only tested |
|-|-|-|
| A walk ends in sleep or a sulk. | Every walk ends, on the first step on which the griffin is in bed or has cause to sulk, as the next section defines those. It's asleep exactly when it's in bed, and otherwise the reason that's recorded is true. | The words that the page gives for each reason. |
| Vases break at a touch. | A vase is listed as broken, once, exactly when its middle is within 28 cm of the spine at some step of that walk, the first and last included. It's listed with the first such step. A graze that's over between two steps doesn't count. | |
| The Chamberlain bills you. | The bill at any step charges once for each vase that's broken by then, at its kind's price, and its lines add up to its total. | The prices themselves, and the order of the lines. |
| A room gives up to three stars. | A walk has one for sleep, two if it also touched no vase, and three if no more baits were laid than the limit that it's scored against. | That the page uses the room's own limit, keeps the best, and gives none for a link. |

The wriggle to the middle of the bed comes after the walk, so it breaks nothing. It's proved to keep
the same margin from all that's solid, and tested to keep off the vases that are still standing.

Three things are proved of a link's trails. Laying or changing them leaves your own as they were.
They count as a friend's until they're exactly yours. And they stay on the floor when another tab's
trails replace your own. It's only tested that the page saves and scores just your own, and that the
notice, its two buttons and Undo work.

It's proved that a press with Move changes nothing, and that a drag puts the bait just as far from
where it began as the hand has gone, or leaves it be if there's no space there. Which bait is picked
up, and letting go, are only tested. Moving a bait is proved to change no other, and a sweep to take
just the baits within its reach.

| The workshop's rule | Proved | Only tested |
|-|-|-|
| The griffin keeps its length and never passes through a wall. | The first table covers made rooms, once their tiles have been read as furnishings. | That reading. In random rooms, each tile comes out as it was painted, and the spine keeps 10 cm off every solid one. |
| A room keeps to its limits. | In every layout, even a link's, the outer ring is wall, the griffin and the bed are inside it and share no tile, there's bare floor under them, and there are at most 40 of each bait. Paint changes just its own tile. A piece goes where it's put if there's space, and changes no tile that it doesn't cover. | The pieces' sizes, which places have space for them, turning a drag into paint or a move, facing, and how curtains hang. |
| The record is the fewest baits that won. | A walk that's scored becomes your record exactly when it's in this very room, sleeps, breaks nothing, and has fewer baits than any record of yours so far. A new name keeps the record and the stars, and a new layout or supply drops them. | Which walks the page scores, and what Undo brings back. |
| Any room that a link opens can be won with three stars. | Every link that's accepted has a record whose baits fit its room and its supply, and earn three stars there. That's checked each time, by walking the record. | That a sound link is read at all, and gives back what was sent. Its length. Opening a saved room in its place, which then has the better of the two records. |
| A link's record never takes the place of a better one. | A friend's record takes over exactly when it wins in that room, and has fewer baits than the one to beat or there's none. Your own record and stars stay as they were. It goes once a walk that's scored wins with as few baits, which is then the record, and no other walk changes it. A new name keeps it, and a new layout or supply drops it. | That a link reaches the right room, and that its record is never saved. That the record lasts through this tab's Undo, visits to other rooms, and another tab's trails and walks. The message, and that Share passes the record on. |
| Hint chalks as many baits as the limit, and they win. | Whenever a made room has a record to beat, yours or a friend's, the hint has one spot for each of its baits, and the limit is their count. Those baits earn three stars there, which is checked by walking a record before it's taken. Given those baits, each has a mark of its kind within 12 cm, each mark is at one of them, no two of a kind are within 12 cm, and each kind's counts add up. | Handing the hint's baits on to be marked. Drawing the marks and counts so that they and the baits can be made out, and hiding them until you ask. |

Those last three rules promise less than they may seem to:

- **A record is proved to win only as it was laid,** to the millimeter and in the same order. Nothing
  proves that you can copy it from the chalk, which shows no order, and has one spot for baits that
  share a count.
- **A link's record is compared only with your own and with those that this tab remembers.**

It's proved that pressing a supply's slider, dragging it and calling that off save no room, and that
dragging the replay's slider scores no walk. It's only tested that the page tells a drag from a
swipe, what happens when one is let go, and that the board holds still under a press.

Which baits a change of room takes off is only tested, against a plain model. So is that a link saves
nothing, and that two tabs lose no room. It's proved that the page deletes a room only after a
confirmation.

All the rest is only tested: reading the maps, turning a drag into baits and sweeps, reading links,
saving, and what the page shows. That includes random runs of links, edits, Keep, Put mine back and
Undo, two tabs that take turns in one room, sixty sizes of window and six of upright phone. Tests
also play every room twice, once along its chalk marks and once for three stars. Tests check which
sounds are due, but nobody has listened to them.

## What the brief left open

- A half that sees no bait is dead weight, which the other drags or shoves.
- Sight has no range and goes all round. Walls and curtains block it, and tables, water, vases and
  the griffin don't. Of two baits that are equally near, the one that was laid first wins.
- A half eats only the bait that it's heading for, so it takes one bite a step at most. There are
  sixty steps in a second.
- The griffin sleeps when both ends are on the bed and its head touches the pillow, which is when
  the eagle's end is no more than 15 cm off it, across the room and down it.
- It sulks when neither half sees bait, when it has stopped getting anywhere, or after twenty
  seconds without a bite. It has stopped if forty steps without a bite leave both ends within 3 cm
  of where they were.
- Vases don't block the way. They break.
- Bait that's laid counts against the third star, whether or not it's eaten.
- A click or a drag lays no bait within 24 cm of another of its kind, or of the half that eats it.
- Move shifts a bait by as far as the hand has gone, so a click changes nothing. Where there's no
  space, the bait waits at the last place that had some.
- A shortcut acts once for each press. Only Undo, Redo and the arrows repeat while they're held.
- On an upright phone, from 360x640 to 430x932, opening the page, a room or a link shows the whole
  board, uncovered and at least 380 px tall, with the main button, any notice, any friend's record
  and, outside a replay, the tools. The story is a scroll away. Leaving a replay scrolls back to the
  board.
- One pointer at a time draws or drags a supply, and the others are ignored until it's done.
- A click or a tap on the board ends a replay, and a swipe only scrolls, even from the replay's
  slider. A drag of that slider that has shown the end earns its stars when it's let go.
- Two tabs in one room show the same trails. A change in one clears the other's Undo steps.

## What the workshop's ticket left open

- A new room has 20 of each bait, and a copy has its original's. A friend's room can be copied too.
- A name's characters are Unicode code points, and spaces at its ends are dropped. While what's typed
  is no name, the room keeps the one that it had.
- Typing a name, or moving a slider by the keys, is saved as it goes and is one step of Undo. Making,
  keeping and deleting a room aren't steps, so undoing Keep these trails leaves their room saved.
- A piece that's dragged stops at the outer wall, and waits if the other is in its way. It turns about
  its middle, or as near as there's space.
- Away from a doorway, a curtain joins those beside it, or else stands out from a wall.
- Until there's a record the third star has no limit, so the first clean win earns all three. You can
  beat the record in a friend's room, and it's yours that's then kept and shared.
- A friend's trails stay on the floor while you build, and lose baits as your own do.
- Of several saved rooms that match a link, it opens one of the same name, or else the one that's
  open, or else the oldest. A replay of the friend's room that you're in leaves your trails and stars
  there, unless it brings a better record.
- With thirty rooms, a friend's room can't be kept, and nor can their trails in it.
- If another tab changes the room, a replay of the old one ends. If it deletes the room, you're taken
  to the first of the ten. If both change one room in the same instant, the later change wins.
- A reload comes back to the room that was last entered, or the made room that was last changed.
- On an upright phone, the workshop's first screen has the board, the tools and Play this room. The
  name, the supply and Undo are a scroll away.

## The code

| In site/src | |
|-|-|
| rules/ | The game itself, with no vars or views. Start at walk.stet, or for the workshop at layout.stet and made_room.stet. |
| levels/ | The ten rooms, as maps made of characters |
| art/ | Drawing on the canvas |
| keeper.stet, playback.stet and the other files at the top | The page's state |
| app.stet, views/ | The markup |

test/real_browser.mjs tries the built site with scroll bars that take up space, which a page test
can't have, and with the clipboard really denied.

The page uses Stet's look, icons, dialog, menus, toasts, tooltips, shortcuts and extra/undo. The
bill is a few labeled sums on a paper slip, with nothing to sort or select, so it's a `<dl>` and not
extra/data_table. Nor is My rooms, which is a grid of pictures. A drag has to lay bait and not pan
the room, so there's no extra/zoomable. A toast holds only plain text, so a link that wasn't copied
is in a dialog. A slider has one knob, so it's the browser's own and not widgets/range_slider.
