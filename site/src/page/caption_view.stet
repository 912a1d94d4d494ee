// Says which light is shown alone, and offers the way back to the full sky.
import ../guide/caption { named_arc }
import ../guide/words
import ./alone { Showing }
import ./exposure
import ./field_book
import ./selection

fn show_all() {
  alone.show_all()
  Window.focus("stage")
}

fn origin(showing: Showing) -> Text {
  if showing.filter == :source(none) { return "Unrecognized light" }
  words.path(showing.ray.cloud, showing.ray.route())
}

fn trouble() -> Text? {
  if alone.has_failed { return "The ray tracer couldn't be loaded." }
  if not alone.is_missing { return none }
  "This sky has none of that light{if alone.is_complete { "" } else { " so far" }}."
}

pub view Caption(showing: Showing) {
  live arc = named_arc(
    showing.filter,
    field_book.pages.keys(),
    selection.current?.strands else [],
    exposure.spots.keys(),
  )

  <section class="caption glass" aria-label="Light shown alone">
    <strong aria-live="polite">
      if @arc is some(arc) { <span class="arc">"{arc.title} · "</span> }
      <span class="origin">{origin(showing)}</span>
    </strong>
    <p>
      <span role="status">
        if showing.filter is :route(_, _) {
          "No other routes included."
        } else {
          "Other routes included."
        }
        if trouble() is some(sentence) { <span class="trouble">" {sentence}"</span> }
      </span>
      // These change with each picture, so they aren't read out.
      if alone.portrait is some(it) and it.brightening > 1 { " Brightened {it.brightening}×." }
      if trouble() is none and not alone.is_complete { " Sharpening…" }
    </p>
    <button class="small" on.click={show_all()}>"Show all light"</button>
  </section>
}
