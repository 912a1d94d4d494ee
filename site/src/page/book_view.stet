// The field book, with a card for each arc.
import icons { Icon }
import widgets/dialog
import ../dome/spot { Spot, least_radius }
import ../guide/book { Sighting }
import ../guide/hunting { Rarity, rarity, where_to_look }
import ../guide/reading { Selection }
import ../guide/words
import ../light/arcs { Arc }
import ./alone
import ./crystal_view { CrystalView }
import ./day
import ./field_book
import ./gaze
import ./hunt
import ./selection

pub view FieldBook(on.close) {
  <dialog.Dialog class="book" aria-label="Field book" on.close={on.close()}>
    <header>
      <h2>"Field book"</h2>
      <p class="tally">"{field_book.pages.size} of {Arc.all.size} found"</p>
      <button class="ghost icon" aria-label="Close the book" on.click={on.close()}>
        <Icon name={icons.x}/>
      </button>
    </header>
    for group in Rarity.all {
      <h3><span class="rarity {group.name}">{group.title}</span>{group.how_often}</h3>
      <ul>
        for arc in Arc.all.filter(arc => rarity(arc) == group) {
          if field_book.pages.get(arc) is some(sighting) {
            <Found arc={arc} sighting={sighting} on.leave={on.close()}/>
          } else {
            <Missing arc={arc} on.leave={on.close()}/>
          }
        }
      </ul>
    }
    <footer>
      <button
        class="ghost small"
        disabled={field_book.pages.is_empty()}
        on.click={await ask_to_erase()}
      >
        "Start a new book"
      </button>
    </footer>
  </dialog.Dialog>
}

fn ask_to_erase() {
  detail = "All of your sightings will be lost."
  if await dialog.confirm(
    "Start a new book?",
    detail: detail,
    accept: "Erase",
    is_destructive: true,
  ) {
    field_book.erase()
    selection.clear()
  }
}

// Goes back to the day and the spot of a sighting, and shows the same ray.
fn revisit(sighting: Sighting) {
  (weather, strand) = (sighting.weather, sighting.strand)
  spot = sighting.spot else Spot { direction: strand.ray.seen_at(), radius: least_radius }

  alone.show_all()
  day.choose(weather)
  gaze.inspect(spot)
  selection.show(Selection { weather, spot, is_read: true, strands: [strand], chosen: 0 })
}

view Found(arc: Arc, sighting: Sighting, on.leave) {
  live ray = sighting.strand.ray
  live path: Text = if @ray.cloud == :rain {
    @ray.cloud.title
  } else {
    words.path(@ray.cloud, @ray.route())
  }

  <li class="found">
    <h4>{arc.title}</h4>
    <CrystalView ray={@ray} is_labeled={false}/>
    <p>"{@path}. Sun at {sighting.weather.sun_height}°."</p>
    <button
      class="small"
      aria-label="See it again: {arc.title}"
      on.click={
        revisit(sighting)
        on.leave()
      }
    >
      "See it again"
    </button>
  </li>
}

view Missing(arc: Arc, on.leave) {
  <li>
    <h4>{arc.title}</h4>
    <p>"Look {where_to_look(arc)}."</p>
    <button
      class="small"
      aria-label="Hunt for it: {arc.title}"
      on.click={
        hunt.begin(arc)
        on.leave()
      }
    >
      "Hunt for it"
    </button>
  </li>
}
