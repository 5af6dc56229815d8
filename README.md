# Two Baits for a Griffin

A puzzle in a web page. The griffin's eagle half follows birdseed, its lion half follows toy mice,
and they share one long, stiff body. Draw a trail for each, let it go, and watch the replay as it
squeezes through ten rooms of a palace toward its bed. The Chamberlain bills you for the vases.

    stet run --watch    # serves it at http://127.0.0.1:8080, and needs Node 22.15 or later
    stet test           # the page's tests need Chromium
    stet prove
    stet release        # writes the site to site/dist

It's written in Stet, whose pages are experimental. It has only been tried in Chromium.

## How to play

Pick **Birdseed** or **Toy mice**. Drag on the floor to lay a trail, or click to lay one piece. A
dotted line shows what each half will go for first. **Move** and **Sweep** mend a trail, and
**Hint** chalks one that works. Then **Release the griffin**. You can wind the replay either way,
and **Share** copies a link that plays the same walk for a friend.

A room gives one star for bed, a second for breaking nothing, and a third for doing that with few
baits. Stars and trails are kept in the browser. The handbook, under the question mark, lists the keys.

## The rules, and what's proved

The proofs are about the code in site/src/rules, and cover every room and every way of laying bait.
They say nothing of a call that panics, or of what's drawn.

| The brief's rule | Proved | Only tested |
|-|-|-|
| Each half heads for the nearest uneaten bait of its own kind that it can see. | At every step that bait is the half's goal, and it has no goal only if it can see none. A bait is hidden exactly when the straight line to it touches a wall or a curtain. | That the half then moves toward its goal, and eats it once it's within 20 cm. |
| Every bait is eaten at most once. | No bait is eaten twice, and only one that a half was heading for is eaten. | |
| Bait comes from a fixed supply. | No plan has more seed or mice than its room allows, even one from a link or a saved game, and only a plan's baits are eaten. | |
| The body keeps its length. | Its ends are always 1,200 mm apart, give or take 2 mm for rounding. | |
| It never passes through a wall. | No point of its spine is ever in a wall, a table or a pool, at a step or on the straight way between two steps. | That the flesh around the spine keeps off corners too, but for a squeeze of 15 mm, and that the body slides, turns and gets through doors. |

The last two hold because they're checked on every step. Floating-point code proposes a step, and a
whole-number check refuses one that would break either rule, so the griffin stays put. It's that
check which is proved. Wing tips, claws and the tail are only drawing: they tuck in near things, but
may brush over them.

It's also proved that every walk ends, that it ends in sleep exactly when the griffin is found to be
in bed, and that a vase is listed as broken, once, exactly when it's found to be touched at some
step. The geometry that finds those two things is only tested.

All the rest is only tested: reading the maps, turning a drag into baits, the bill's sums, the stars,
links, saving, and what the page shows. Tests also play every room twice, once along its chalk marks
and once for three stars. Tests check which sounds are due, but nobody has listened to them.

## What the brief left open

- A half that sees no bait is dead weight, which the other drags or shoves.
- Sight has no range and goes all round. Walls and curtains block it, and tables, water, vases and
  the griffin don't. Of two baits that are equally near, the one that was laid first wins.
- The griffin sleeps when both ends are on the bed and its head touches the pillow.
- It sulks when neither half sees bait, when it has stopped getting anywhere, or after twenty
  seconds without a bite.
- Vases don't block the way. They break.
- Bait that's laid counts against the third star, whether or not it's eaten.
- Watching someone else's link earns no stars, and your own trails are one Undo away.

## The code

| In site/src | |
|-|-|
| rules/ | The game itself, with no vars or views. Start at walk.stet. |
| levels/ | The ten rooms, as maps made of characters |
| art/ | Drawing on the canvas |
| keeper.stet, playback.stet and the other files at the top | The page's state |
| app.stet, views/ | The markup |

The page uses Stet's look, icons, dialog, toasts, tooltips, shortcuts and extra/undo. The bill is a
few labeled sums on a paper slip, with nothing to sort or select, so it's a `<dl>` and not
extra/data_table. A drag has to lay bait and not pan the room, so there's no extra/zoomable.
