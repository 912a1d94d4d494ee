# A Sky Full of Halos

This web page lets you hunt for rainbows, sun dogs and rare arcs that a sky watcher might wait years to see. It traces 20 million rays of sunlight through raindrops and ice crystals, and gathers them on a dome over a lake. When you select a glow, it shows you a ray that made it, and adds that arc to your field book. There are 32 arcs to find.

## Run it, and find your first arc

You need Stet, Node 22.15 or later, and a browser. Stet's pages are experimental, and this one has been tried only in Chromium.

1. Run this command in the project's folder.

       stet run

2. Open http://127.0.0.1:8080. You'll see the sun inside a ring, with a bright patch on either side of it.
3. Click the brightest part of either patch. A panel opens that reads "Sun dog", and shows a ray that enters side 3 of an ice plate and leaves by side 5.
4. Press "Field book", which now reads 1/32. The sun dog has its card there, and the other cards say where to look next.

There's more to try from there.

- **Look around.** Drag to turn, and scroll or pinch to magnify. Once the sky has the focus, the arrows, + and − do the same.
- **Make the weather.** Drag the sun, pick a day, or mix seven kinds of cloud yourself. In the sky, Shift with ← or → moves the sun along the shore.
- **Select a glow** by clicking it, zooming into it or pressing Enter. You see one of the rays that made it, in a crystal that you can turn.
- **Take the sky apart.** "Show alone" leaves only the chosen row's light in the sky, and "Just this route" only the light that went the shown ray's way.
- **Fill the field book.** An arc goes in when you select it, and the book stays in your browser. For one that's missing, the book can bring on the right weather and say where to look. Hint names one that's in this sky, and puts the focus on "Show me", so that Enter turns to it.
- **Send a friend your sky.** "Copy link" gives a link to the weather, the view and the row that you've chosen, to send or bookmark.

## What's proved, and what's only tested

The proofs are about the code that traces, counts, names and records light. In short, they show that:

- Only traced rays put light in the sky, and bluer light has the higher refractive index.
- Light gets a name exactly when its path is a known one, and enough of that arc's own rays have reached the spot.
- The field book holds only light that earned its name, and adding or reading pages loses none.
- A light that's shown alone is all of that light, and no other.
- A link reads back exactly as it was written.

It's only tested that the page gives that code the right sky, and shows and saves its answers. So are the layout, the gestures, the painting, which face a ray meets next, and that each listed route has the right name. No proof says that the code can't panic. The rules below say just how far each proof goes.

## The rules that it keeps

The *film* is what the sky's light is gathered on. A *spot* is a small circle of sky. The *inspector* is the panel for a selected spot, and has a *row* for each light there. A row's *verdict* is an arc's name, too faint, unrecognized or still waiting. A *survey* searches the sky for the spots that get labels and hints.

**Every glow comes from traced rays.** The only things that are simply painted are a plain backdrop, the sun's disk and the shore. The lake mirrors the sky.
- Proved: only traced rays put light on the film, each in its own color and strength, and in the direction where it's seen.
- Only tested: developing and painting the film. With no rays or no cloud nothing glows, a glow is painted where its rays arrived, and above the horizon the film has the same light that's counted for names.

**Each color is bent by its own amount.**
- Proved: of any two wavelengths, the bluer has the higher refractive index, in ice and in water.
- Proved: at each face that a ray meets, it's split into a reflected and a bent part, by that face's slope and the index of the ray's own color and material.
- Proved: given directions of length 1, a split keeps Snell's law and the law of reflection, to within a millionth.
- Only tested: that the tracer's directions have that length, which face a ray meets next, and how much light gets through. The line through a ray's points keeps Snell's law at every face, and reds and violets come out at the known angles of both rainbows and the 22° halo.

**An arc is identified from its crystal's orientation, and the exact list of faces that its ray met.** The function that does it is given nothing else. That list, in its standard numbers, is the ray's *route*.
- Proved: a route is the ray's own faces, given the lowest numbers that the falling crystal's symmetry allows. So paths that are alike share a route, as 6-8 and 5-3 through a plate share 3-5. A face's number doesn't depend on later faces.
- Proved: ice is never credited with a rainbow, nor rain with a halo. Tumbling prisms and pyramids are credited only with rings, and no other cloud is credited with a ring. Light that only glances off is never called a colored arc, and light that goes straight through two parallel faces gets no name.
- Only tested: that those symmetries are real ones, and that each route has the right name. The rays of each of the 89 listed routes, and of any other named route that they take, fit the geometry of its own arc and of no other, at all eight strengths of gust and nine heights of the sun from 1° to 90°. Three of the 89 can't occur in this sky's plates (1-3-5, 1-3-5-2 and 3-2-1-2-1-5), so they're tried in thicker and thinner ones, in just a few weathers.

**Four white arcs take in every route that turns light as theirs do.** They're the helic and subhelic arcs, the 120° parhelion and the parhelic circle. A route belongs to one of them if it turns light exactly as one of that arc's listed routes in the same cloud does, for every pose and color. So a Parry column's 3-4-5 is the helic arc, like a glance off side 4. Its light counts toward the arc's brightness and share, and its ray may be shown and collected.
- Proved: a route has one of these names exactly when two things hold. Its light stays white, because it only glances off or leaves at the slant at which it came in. And its bounces add up to the same turn as one of that arc's listed routes, allowing for the crystal's symmetry.
- Proved: each listed route of these four has its arc's name, and the other 28 arcs have only their listed routes.
- Only tested: that this is how traced light behaves. In drawn weathers and on the six days, a ray has one of these names just when a listed route would have sent that very light the same way.
- Rare routes may stay unrecognized, so long as they carry at most 5% of the light of any of these arcs that's named on one of the six days. None does, since the rule is worked out for each route, however long.
- An arc's story has to suit every ray that can be shown with it, so these four tell of the turn and not of the faces. No check can say that they do.

**Faint or unrecognized paths are never given a famous name.**
- Proved: light is named exactly when its path is a known one, at least 40 rays brought it, its brightness is at least 0.12, and it's at least 15% of the light at its spot. Until the sky has 3 million rays it needs half as much again: a brightness of 0.18 and a share of 22.5%, with the same 40 rays.
- Proved: those numbers come only from that arc's rays that have reached the spot so far, from above the horizon. The brightness counts all of their light, and the share is of all the light there. The ray that's shown is one of those rays, or its mirror image, unless a single route is shown alone (see below).
- Only tested: that a ray counts just once toward the 40, though parts of it may leave for the spot by several faces. It isn't counted again within 7° of an earlier part, so a white arc's count may be a little low.
- Selections, labels, hints and new pages all go by that rule. It judges the rays so far, so the finished sky may disagree. A page that was earned early stays in the book.
- A selected arc that meets the usual limits but not the early ones is *waiting*, and reads "Gathering rays…". It's named as soon as it meets the early ones, or else gets its verdict from the batch of rays that passes 3 million. If it's then named and its row is the chosen one, it goes in the book. The other rows don't wait, and keep their places, verdicts and numbers, so the shares may no longer add up to 100%.
- Proved: when a spot is read again, only a waiting row can change. It keeps its ray, and takes its own arc's new verdict and no other's. Once the sky has 3 million rays, a reading that has that arc ends the wait. It's only tested that a name comes as soon as it's earned.
- Proved: a survey of the sky gives an arc a spot only where it earns its name, on both sides of the sun. Each label is placed on its own arc's spot.
- Only tested: just where a spot's edge falls, and the scale of brightness. In one finished sky, each hint and each label in view is followed to its arc, even in the widest view. It's also only tested that each arc can be found on the day that's suggested for it, and that a hint is taken back if its arc turns out too faint.
- A survey can miss an arc that's below 3°, or that only just earns its name. That arc can still be selected, but has no hint or label.
- Only tested: that the early limits cost a later survey none of its arcs. A survey follows each arc by the usual limits, even while it can't yet list it.
- A survey judges a spot with a radius of 1°, and may lack the latest sixth of the rays until the sky is finished. A selection in a wide view takes in up to 2.5°. So a selection within 7 pixels of a label's or a hint's point reads the survey's own spot instead.

**The field book keeps what was honestly found.**
- Proved: the book holds only light that earned its name. Adding a named sighting to a book in memory always leaves its arc there, and never loses or replaces an earlier one. The next rule says how much of that is proved of the saved book.
- Proved: opening a saved book throws no page away, and one bad page doesn't spoil the others. A page that can't be read or no longer earns its name is set aside with a warning, and is tried again at each visit. Text that isn't a book at all is set aside whole.
- A saved page whose ray now earns another name is set aside too. It isn't refiled, since its rays were counted for the old name.
- A page that was saved before there were early limits is held only to the usual ones, so it stays in the book and can be seen again.
- Only tested: that such a page is read that way, that a good page is saved and can be read back, that the warning shows until the viewer presses OK, and that erasing asks first.

**Tabs share one book, and it gets every arc that any of them adds.**
- Each page is saved once, under a key of its own, and only erasing removes it. A book that was saved whole under one key is read along with them, and is left as it is. A tab that's still running that older version of the page sees and erases only that part.
- Proved: a warning about set-aside pages is left out only if each one's checksum has been saved as seen. That pressing OK saves them is only tested.
- Proved: a sighting gets a key exactly when it's named and its arc is new to the book. That key is neither one that the tab knows to be in use nor one that another arc could get. The book has every arc and every set-aside page that any of its keys holds.
- If two tabs add the same arc before they've heard of each other, both end up with the same one of the two pages. A page that's added in the very moment when another tab erases the book may stay, but no earlier one does.
- If the browser can't save a page, the viewer is told until she next presses a button. The page stays in that tab, and is tried again at the next save.
- Only tested: those last two points, that the page saves, reads and erases those keys, and that an arc keeps the page that it has. That's tried for every pair of things that two tabs can do at once, and on drawn histories of three.

**What's shown alone is all of that light, and no other.** It's an arc by every cloud and route, or all unrecognized light, or one cloud's route. Before smoothing and brightening, the arcs and the unrecognized light add up to the full sky, and so do the routes.
- Proved: all the light that a ray scatters into the sky, or a little below it, goes on the full sky's film just once. A light that's alone has its own film, which gets all of that light, unchanged, and no other. Each bit of light belongs to just one route, and to just one arc or else to the unrecognized light.
- Only tested: that the films then add up, cell by cell.
- The sky's own rays are traced again, in the same batches, by a second worker that runs only while a light is alone. The caption says "Sharpening…" until it has all 20 million. The full sky goes on meanwhile, and the hints and the count of rays are its own.
- Faint light is brightened by the least whole factor, from 1 to 30, that brings half of its light above the horizon to a brightness of 1.5. The factor settles as the picture sharpens. That's only tested.
- It stays alone when the weather changes or the inspector is closed. "Show all light", "Show me", "Hunt for it", "See it again" and a reload bring back the full sky.
- The caption gives the cloud and route that the viewer started from, or "Unrecognized light". It says whether other routes are included, gives any brightening, and says if no ray of that light has come from above the horizon. It adds "so far" while more rays are to come.
- Proved: a light that's alone has a picture exactly when some ray so far has brought it from above the horizon.
- Proved: the caption has an arc's name only while the whole arc is shown, is in the book, and is named at the selected spot or its label's.
- Only that arc keeps its label, and a single route has none. A hidden label draws no clicks to its point, just as when Names is off.

**Showing light alone never changes a spot's names or shares, and never gives faint light a name or a page.**
- A spot is read from the full sky. The shown light's row is the chosen one, is listed however small its share, and has one of the rays that are shown. It's collected only if it's named.
- If none of that light has reached the spot, no row is chosen and nothing is collected. While more rays are to come, the inspector says "yet", and the first to arrive gets its row chosen. If that's a new row, it goes last and the others keep their numbers. The exception is a spot that already reads "Empty sky", which has to be selected again.
- A single route's ray may have to come from the second worker. Until that finds one, or catches up with the full sky, the inspector lists the rows and reads "Gathering rays…". In an unfinished sky, the ray may be a later one than those that the row's numbers count.
- Proved: that worker finds a ray exactly when it has traced one that brought the shown light to the spot, and gives one of those or its mirror image. Showing that ray changes no row's verdict or numbers.
- Choosing another row shows all of that row's light alone, even if a single route was shown before.
- "Show all light" leaves the selection as it is. If no row was chosen, none is until the viewer chooses one.
- Only tested: which row the page chooses and collects.

**The zoom buttons and keys never replace a selection that's in view.** This is only tested.
- They close in on that spot or back away from it, and so do Show all and the 0 key. It keeps its row and its ray, and nothing is collected. It stays where it is on the screen, unless it has to move to be whole and clear of the inspector.
- With no selected spot in view they zoom on the middle, and the wheel and a pinch always zoom on the pointer. Those zooms select what's there as the view narrows past 30°.

**What the viewer needs stays in the window, and clear of the panels.** This is only tested, in windows from 320 pixels wide and from 360 high. Sizes are for a font of 16 pixels. The text, the panels and the layout follow the browser's font size, and at up to 24 pixels these rules hold in windows from 1024 by 600 up.
- **The controls.** The zoom buttons, the caption, and "Copy link" with its "Link copied" are clear of the inspector, each other and the other controls. Only a window over 480 pixels wide has zoom buttons, and up to 768, "Copy link" is just an icon. On a phone the caption needs CSS anchor positioning, and without that it stands at a fixed height.
- **A selected spot.** After a click, or when a link's find appears, the view turns if the spot is out of the window or the inspector would cover any of its ring. The zoom buttons and keys keep it clear too. A spot that's almost overhead is the exception (see the limits below).
- **A hint's ring.** After "Show me", the whole ring is clear of the advice and the controls. It's in the middle of the window if that's free, and otherwise halfway between the advice and the controls above. If more rays move it or the window changes size, the view follows, unless the viewer has since turned, zoomed or selected a spot.
- **The weather controls** make room for the inspector, the caption and a hint's ring. For the ring, in a window that's both narrow and short, the advice is smaller and the days are one row that scrolls. Warnings scroll if they don't fit.
- **A slider that's held** keeps its place and size, so that room isn't made until every finger or mouse has let go. A change of weather still ends the selection at once.
- The controls are tried in 54 to 65 sizes of window, and a held slider in seven. A selected spot is tried on the page in four, and on a grid of views and spots in 15, five of them with larger text. A hint's ring is tried for every arc in three of the smallest windows, and for three arcs in 35. Sliders and hints are tried by mouse and by finger. test/large_text.py tries the controls in 24 sizes and the rings in a few, at fonts of 18, 20 and 24 pixels.

**A link brings back exactly the weather that it was copied from.**
- It also has the sun's place on the shore, the view and, if a row was chosen, that *find*: the spot, its size and whose light the row is. It has no book, and no light that's shown alone.
- Proved: every link that's written can be read, and gives back exactly the weather, the sun's place, the view and the find that went into it. The part from the `#` on, which holds them all, is at most 300 characters.
- The rest of these points are only tested.
- Copying changes nothing else, not even the tab's address. The link leaves out any query that the address had. If the browser refuses to copy it, a dialog shows it.
- A link opens when it's loaded, reloaded or pasted into an open tab, where it ends any selection, closes the book and brings back the full sky. Going Back to the plain address opens the usual sky.
- Anything else after the `#` opens the usual sky, with "This link couldn't be read." until the viewer presses OK or opens another link. A checksum tells if a link has been cut short or mistyped.

**Opening a link never loses or replaces a page of the book, and never gives light a name that it hasn't earned.**
- A find is read from the friend's own rays, and collected like any row that she chooses, so the proofs above about names and the book hold for it too. No other row is collected.
- It appears as soon as a click would be answered and its row has the verdict that the sender's had. A row that was still waiting counts as named. Until then there's no ring and no inspector, and the advice says that rays are being gathered for it.
- Failing that, it appears in the finished sky, with the verdict that it has there. If none of its light is there, no row is chosen.
- It's dropped if she first selects a spot, presses "See it again", changes the weather or opens another link. Looking around, Escape and moving the sun along the shore don't drop it.
- "See it again" selects the very spot where a page was found, at the same size and with the same ray. So a link that's copied then has the same find as one that was copied at first.
- An older page, which was saved before the book kept spots, gets the 1° around its ray instead. The arc may not earn its name there, even if it did so easily at first, and a friend then gets "Too faint to name".
- Proved: the friend's chosen row is the light that the link asks for, if her spot has any, and is never another. Her verdict counts as the sender's only if both name the arc, or neither does.
- Only tested: when a find appears or is dropped.

**Tracing stops at 20 million rays.**
- Proved: the batches come to exactly that many, and a picture is due after the last.
- Only tested: that the page follows them, and that a spot can still be selected and the weather changed afterward.

It's also proved that the camera's angles stay within their limits, whatever numbers a gesture gives.

## Its limits

These faults are known.

- A spot that's empty at 3 million rays goes on reading "Empty sky" until it's selected again, even if rays reach it later.
- A very early click can name and collect faint light. One in a sky's first 0.2 seconds named light whose final brightness was 0.074.
- In a small window, a spot that's almost overhead can stay under the inspector, whether it was clicked, zoomed on or sent as a link's find. That's because the zenith is always on the window's middle line. At worst, in a window 641 pixels wide, it happens above 84°, or above 79° if the window is also short, which falls to 76° at 360 pixels high. With a font of 24 pixels at 1024 by 600, it's above 85°. The spot stays selected.
- In gusts, the circumzenithal and circumhorizontal arcs appear beyond the sun heights that their stories give.
- The shore stops short in a very wide window, such as 3840 by 1000.

These things are simplified or left out.

- Light is treated as rays, so there are no coronas, glories or supernumerary bows. Each ray meets just one crystal, and is followed for at most eight faces, or until less than about 0.4% of it is left.
- The two sides of the sun mirror each other exactly. Grain is smoothed away, which can leave faint ripples beside a bright arc until more rays have come.
- Brightness is shown on a logarithmic scale against a dark sky, so rare arcs are easier to see than they are outdoors.
- The hills don't hide light from a click. What's behind them can be selected and collected, down to the horizon.
- The plates all have one thickness. So the classic Kern route, 1-3-5, never occurs, and that arc is shown with a longer one. The three routes that can't occur in them stay listed.
- The lists of faces and the notes on each arc's history are unchecked: nobody has compared them with a published source.
- Some real arcs, such as the Tricker arc, aren't in the book. Their light is called unrecognized. So is light that's turned like the sun pillar's, a sun dog's or that of any arc but the four white ones, if its route isn't listed.

## The code

    stet run --watch       # serves the page, and reloads it as you edit
    stet prove             # proves the claims
    stet test --scripts    # runs the tests, and test/large_text.py
    stet release           # writes the site to site/dist

The tests need Chromium, and test/large_text.py also needs Python 3. That script starts a Chromium of its own, with its sandbox on. It turns the sandbox off only where Stet's is off, by `STET_NO_BROWSER_SANDBOX=1` or `--no-browser-sandbox`, which root needs.

| In site/src | |
|-|-|
| light/ | Optics, crystals, the tracer, the rules for names, and the filter that picks out one light |
| dome/ | Gathering rays into a picture, and a ledger of whose light is where. It runs as Wasm, in one worker for the full sky and another for a light that's alone |
| scene/ | The camera and its zoom on a spot, the painter, and the layout of labels and crystal drawings |
| guide/ | The field book and how it's saved, the states of a selection, the days, links, and what's said about each arc |
| page/ | The vars and views |

site/layout.css lists the layouts, and has each panel's place and size. The steps that page tests share are in helpers.tests.

Five files are there only to say what's right: bending, symmetry, mirrors and catalog in light/, and census in dome/. Keep them apart from the code that they check.

If a correction to a route, or to what counts as faint, could cost a saved page its name, `stet check` says so. Confirm it with `stet accept site/src/app.stet site/src/guide/saved.SavedPage:same`. Viewers then have just those pages set aside.

The page uses Stet's look, icons, dialog, tooltips, gestures and zoom buttons. It leaves out these parts:
- Zoomable's frame is for a flat picture with edges, and a dome has none.
- Toasts were tried, but they covered arcs and took clicks meant for them. A find is announced beside its crystal instead, and a copied link in the header.
- Shortcuts would add nothing, since the keys are those of gestures, with Enter and Escape.
- Tabs and data_table don't suit the field book, which is one gallery of cards. The list of a spot's light is a few buttons.
