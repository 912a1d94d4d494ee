// Shows what made the light at the selected spot.
import icons { Icon }
import extra/gestures { Motion }
import ../guide/hunting { rarity }
import ../guide/reading { Selection, State }
import ../guide/stories { story }
import ../guide/words
import ../light/filter { Filter }
import ../light/ray { Ray }
import ../light/strand { Strand, Verdict }
import ../scene/diagram { Angle }
import ./alone
import ./crystal_view { CrystalView }
import ./field_book
import ./gaze
import ./selection

// A strand with a smaller share of the light than this isn't worth a row, unless it's chosen.
const least_listed_share = 0.02

fn close() {
  selection.clear()
  Window.focus("stage")
}

pub view Inspector(shown: Selection) {
  live strand = shown.chosen.map(row => shown.strands[row])
  live state = shown.state(alone.filter)

  <aside
    class="inspector glass"
    class.captioned={alone.filter is not none}
    aria-label="Light path"
    on.keydown.escape={close()}
  >
    <div class="tools">
      <button
        class="ghost icon"
        aria-label="Magnify this spot"
        data-tip="Magnify this spot"
        on.click={gaze.inspect(shown.spot, field: gaze.camera.field / 2.5)}
      >
        <Icon name={icons.zoom_in}/>
      </button>
      <button class="ghost icon" aria-label="Close" on.click={close()}>
        <Icon name={icons.x}/>
      </button>
    </div>
    <h2 aria-live="polite">{@strand?.verdict().title() else blank_title(@state)}</h2>
    if @strand is some(strand) {
      <Account strand={strand} is_new_page={shown.is_new_page}/>
    } else if blank_detail(@state) is some(detail) {
      <p>{detail}</p>
    }
    if not shown.strands.is_empty() { <Strands strands={shown.strands} chosen={shown.chosen}/> }
  </aside>
}

// These two say why there's no ray to show. A chosen row has its verdict and its ray instead.
table blank_title(state: State) -> Str {
  :unread or :catching_up  => "Gathering rays…"
  :empty                   => "Empty sky"
  :unchosen                => "No row is chosen"
  :lacks_row or :lacks_ray => "None of this light yet"
  :absent                  => "None of this light"
  :chosen                  => ""
}

table blank_detail(state: State) -> Str? {
  :unread or :chosen       => none
  :empty                   => "No ray has come this way."
  :unchosen                => "Choose one to see its ray."
  :catching_up             => "Looking for one that came here by this route."
  :lacks_row or :lacks_ray => "So far, none of the light that's shown alone is here. Choose a row to show its light instead."
  :absent                  => "None of the light that's shown alone is here. Choose a row to show its light instead."
}

view Account(strand: Strand, is_new_page: Bool) {
  live ray = strand.ray

  <p class="kind">
    if strand.verdict() is :named(arc) {
      <span class="rarity {rarity(arc).name}">{rarity(arc).title}</span>
    }
    <span class="source">
      "{@ray.cloud.title}, {@ray.degrees_from_sun().to_fixed(0)}° from the sun"
    </span>
  </p>
  if is_new_page {
    <p class="news" role="status"><Icon name={icons.book_check}/>"New in your field book"</p>
  }
  <Turntable key={"{@ray.arriving.x}"} ray={@ray}/>
  <p class="journey">
    <strong>"One {words.color_name(@ray.wavelength)} ray, {@ray.wavelength} nm. "</strong>
    <span>{words.journey(@ray.cloud, @ray.route())}</span>
  </p>
  <div class="filters">
    <FilterButton label="Show alone" filter={Filter.for_source_of(@ray)} ray={@ray}/>
    <FilterButton label="Just this route" filter={Filter.for_route_of(@ray)} ray={@ray}/>
  </div>
  <p class="story">{explanation(strand.verdict())}</p>
}

view FilterButton(label: Str, filter: Filter, ray: Ray) {
  <button class="small" aria-pressed={alone.filter == filter} on.click={alone.show(filter, ray)}>
    {label}
  </button>
}

fn explanation(verdict: Verdict) -> Text {
  match verdict {
    :named(arc) => story(arc)
    :waiting => "This light is close to the limit for a name, and more rays will decide. There's no need to select it again."
    :faint => "Too little light takes this path here to make an arc. Try where it's brighter, or magnify the sky, or thicken its cloud."
    :unrecognized => "This light is real, but its path isn't that of any arc in the field book. Other stray paths may end here too."
  }
}

view Turntable(ray: Ray) {
  var turn = Angle {}
  var pointers = gestures.Pointers.new()

  fn follow(motion: Motion) {
    @turn += Angle { bearing: motion.dx, height: -motion.dy } * 0.6
  }

  <div
    class="turntable"
    role="application"
    aria-label="Turn the {ray.cloud.particle}"
    tabindex="0"
    on.pointerdown={if event.button == 0 { @pointers.press(event) }}
    on.pointermove={if @pointers.move(event) is some(motion) { follow(motion) }}
    on.pointerup={@pointers.lift(event)}
    on.pointercancel={@pointers.cancel(event)}
    on.keydown={
      motion = gestures.key(event, 200.0, 200.0) else return
      event.prevent_default()
      follow(motion)
    }
  >
    <CrystalView ray={ray} turn={@turn}/>
    <small>"Drag to turn"</small>
  </div>
}

view Strands(strands: List<Strand>, chosen: Int?) {
  <h3>"The light at this spot"</h3>
  <div class="strands">
    for i, strand in strands key i {
      if strand.share < least_listed_share and chosen != i { continue }
      <button class="plain" aria-pressed={chosen == i} on.click={selection.choose(i)}>
        <span class="bar" style.width="{100.0 * strand.share}%"></span>
        <span class="name" class.unnamed={strand.verdict() is not :named(_)}>
          {strand.verdict().title()}
        </span>
        if strand.verdict() == :faint {
          <small class="path">{words.path(strand.ray.cloud, strand.ray.route())}</small>
        }
        if strand.verdict() is :named(arc) and not field_book.pages.has(arc) {
          <span class="add">"Add to book"</span>
        }
        <span>{words.percent(strand.share)}</span>
      </button>
    }
  </div>
}
