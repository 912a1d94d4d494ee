# A Sky Full of Halos

A web page that traces 20 million rays of sunlight through raindrops and ice crystals, and gathers them on a dome over a lake. There are 32 arcs to find in it, from the rainbow to the Kern arc.

- **Look around.** Drag to turn, and scroll or pinch to magnify. Once the sky has the focus, the arrows, + and − do the same.
- **Make the weather.** Drag the sun, pick a day, or mix seven kinds of cloud yourself.
- **Select a glow** by clicking it, zooming into it or pressing Enter. You see one of the rays that made it, in a crystal that you can turn.
- **Fill the field book.** An arc goes in when you select it, and the book stays in your browser. For one that's missing, the book can bring on the right weather and say where to look.

It's written in Stet, whose pages are experimental, and has been tried only in Chromium. These need Node 22.15 or later, and the tests need Chromium.

    stet run --watch    # serves it at http://127.0.0.1:8080
    stet prove          # proves the claims
    stet test           # runs the tests
    stet release        # writes the site to site/dist

## The rules that it keeps

**Every glow comes from traced rays.** The only things that are simply painted are a plain backdrop, the sun's disk and the shore. The lake mirrors the sky.
- Tested, and not proved: with no rays or no cloud nothing glows, and a glow is painted where its rays arrived. The ray that's shown for a spot arrives at that spot.

**Each color is bent by its own amount.**
- Proved: of any two wavelengths, the bluer has the higher refractive index, in ice and in water.
- Only tested: the tracing itself. Reds and violets come out at the known angles of both rainbows and the 22° halo.

**An arc is identified from its crystal's orientation, and the exact list of faces that its ray met.** The function that does it is given nothing else.
- Proved: ice is never credited with a rainbow, nor rain with a halo. Tumbling crystals are credited only with rings, and no others are. Light that only glances off is never called a colored arc, and light that goes straight through two parallel faces gets no name.
- Only tested: giving the faces their standard numbers, and that each list has the right name. For that, traced rays are compared with where geometry puts each arc.

**Faint or unrecognized paths are never given a famous name.**
- Proved: light is named exactly when its path is a known one, at least 40 rays brought it, its brightness is at least 0.12, and it's at least 15% of the light at its spot.
- Proved: the field book holds only light that earned its name. Adding a named sighting always leaves its arc in the book, and never loses or replaces an earlier one.
- Only tested: counting the rays and measuring their light, and that the page shows those verdicts and saves the book. So is the promise that each arc can be found on the day that's suggested for it.

It's also proved that the camera's angles stay within their limits, whatever numbers a gesture gives. The gestures, the drawings and the rest of the page are only tested.

## What it leaves out

- Light is treated as rays, so there are no coronas, glories or supernumerary bows. Each ray meets just one crystal, and is followed for at most eight faces.
- The two sides of the sun mirror each other exactly. Grain is smoothed away, which can leave faint ripples beside a bright arc until more rays have come.
- Brightness is shown on a logarithmic scale against a dark sky, so rare arcs are easier to see than they are outdoors.
- Some real arcs, such as the Tricker arc, aren't in the book. Their light is called unrecognized.
- The lists of faces and the notes on each arc's history haven't been checked against a published source.

## The code

| In site/src | |
|-|-|
| light/ | Optics, crystals, the tracer, and the rules for names |
| dome/ | Gathering rays into a picture, and a ledger of whose light is where. It runs as Wasm, in a worker |
| scene/ | The camera, the painter, and the layout of labels and crystal drawings |
| guide/ | The field book, the days, and what's said about each arc |
| page/ | The vars and views |

The page uses Stet's look, icons, dialog, tooltips, gestures and zoom buttons. It leaves out these parts:
- Zoomable's frame is for a flat picture with edges, and a dome has none.
- Toasts were tried, but they covered arcs and took clicks meant for them. A find is announced beside its crystal instead.
- Shortcuts would add nothing, since the keys are those of gestures, with Enter and Escape.
- Tabs and data_table don't suit the field book, which is one gallery of cards. The list of a spot's light is a few buttons.
