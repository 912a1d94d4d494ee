// The page's title, how far the tracing has got, and the buttons for a link and the field book.
import icons { Icon }
import ../light/arcs { Arc }
import ./book_view { FieldBook }
import ./copy_link { CopyLink, RefusedLink }
import ./day
import ./exposure
import ./field_book

var is_book_open = false

pub fn close_book() { @is_book_open = false }

pub view Masthead() {
  <header>
    <hgroup>
      <h1>"A Sky Full of Halos"</h1>
      <p class="progress">{progress()}</p>
    </hgroup>
    <CopyLink/>
    <button class="glass" aria-label="Field book" on.click={@is_book_open = true}>
      <Icon name={icons.book_open}/>
      <span class="wide-only">"Field book"</span>
      <span class="count">"{field_book.pages.size}/{Arc.all.size}"</span>
    </button>
  </header>
  <RefusedLink/>
  if @is_book_open { <FieldBook on.close={close_book()}/> }
}

fn progress() -> Text {
  if day.weather.is_clear() { return "Nothing to trace" }
  rays = exposure.rays.with_commas()
  if exposure.is_complete { "{rays} rays traced" } else { "{rays} rays, and counting" }
}
