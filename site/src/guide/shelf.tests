import ../light/strand { Strand, barely_plain }
import ../light/weather { Weather }

// Sightings of one arc are told apart by their counts of rays.
fn sighting_of(arc: Int, rays: Int) -> Sighting {
  strand = match arc {
    0 => barely_plain(:plates, [3, 5])
    1 => barely_plain(:tumbling, [3, 5])
    else => barely_plain(:rain, [0, 0, 0])
  }

  Sighting { weather: Weather(20.0, [(:plates, 3)]), strand: Strand { ..strand, rays } }
}

fn Shelf.has_warning(self) -> Bool { @must_warn_of(@book()) }

fn Shelf.put(edit self, entry: Entry) { @texts[entry.name] = entry.text }

fn Shelf.add(edit self, sighting: Sighting) {
  @put(@entry_for(sighting) else panic("it isn't new"))
}

fn Shelf.rewrite(edit self, from: Str, to: Str) {
  @texts = Map.of_pairs(@texts.map((key, text) => (key, text.replace(from, to))))
}

type Few = Int where 0 <= it < 3
type Move = find(tab: Few, arc: Few) | catch_up(tab: Few) | dismiss(tab: Few)

test "however late tabs hear of each other, each find is kept, and no page that was heard of is replaced" (
  moves: List<Move>,
) {
  var shared = Shelf {}, tabs = List.filled(3, Shelf {})
  for at, move in moves {
    match move {
      :catch_up(tab) => tabs[tab] = shared
      :dismiss(tab) => shared.put(tabs[tab].dismissal())
      :find(tab, arc) => {
        (sighting, before) = (sighting_of(arc, 40 + at), shared.book())
        :named(found) = sighting.strand.verdict() else panic("it has no name")
        was_heard_of = tabs[tab].book().pages.has(found)
        if tabs[tab].entry_for(sighting) is some(entry) {
          tabs[tab].put(entry)
          shared.put(entry)
        }

        after = shared.book()
        expect after.pages.has(found) and not shared.must_warn_of(after)
        expect was_heard_of or after.pages.get(found) == sighting
        expect before.pages.all(
          (other, page) => after.pages.get(other) == page or (other == found and not was_heard_of)
        )
      }
    }
  }
}

test "light that has no name gets no entry" {
  expect Shelf {}.entry_for(sighting_of(0, 39)) is none
}

test "a set-aside page is kept when its arc is found again, and never replaces the new one" {
  var shelf = Shelf {}
  shelf.add(sighting_of(0, 41))
  if each(false, true) {
    shelf.texts = Map.of(shelf.texts.values(), text => (Text(older_key), text))
  }

  shelf.rewrite(`"rays":41`, `"rays":39`)
  shelf.add(sighting_of(0, 50))
  expect shelf.book().set_aside.size == 1 and shelf.has_warning()
  shelf.rewrite(`"rays":39`, `"rays":41`)
  expect shelf.book().pages.get(:sun_dog) == sighting_of(0, 50)
}

test "a warning that has been seen comes back only if another page is set aside" {
  var shelf = Shelf {}
  for arc in 0..3 { shelf.add(sighting_of(arc, 41 + arc)) }
  shelf.rewrite(`"rays":41`, `"rays":38`)
  shelf.put(shelf.dismissal())
  expect not shelf.has_warning()
  shelf.rewrite(`"rays":42`, `"rays":39`)
  expect shelf.has_warning()
  shelf.put(shelf.dismissal())
  shelf.rewrite(`"rays":38`, `"rays":41`)
  expect not shelf.has_warning() and shelf.book().pages.size == 2
}
