// What the rays say of a spot, and what a selection of that spot still needs from them.
import ../dome/progress { full_exposure }
import ../dome/spot { Spot }
import ../light/filter { Filter }
import ../light/strand { Strand, fair_exposure, least_rays, least_share }
import ../light/weather { Weather }

// A spot's rows, from the full sky's first `rays` rays.
pub data Reading { weather: Weather, spot: Spot, strands: List<Strand>, rays: Int }

// Whether it's too soon to show. After a fair exposure it's judged as it stands, however few rays
// have reached the spot.
pub fn Reading.is_in_doubt(self) -> Bool {
  is_sparse = @strands.is_empty()
    or @strands.any(strand => strand.share >= least_share and strand.rays < least_rays)
  is_sparse and @rays < fair_exposure
}

pub data Selection {
  weather: Weather,
  spot: Spot,
  is_read: Bool = false,
  strands: List<Strand> = [],
  chosen: Int? = none,
  is_new_page: Bool = false,
  // How many rays the sky had when the spot was first read.
  rays: Int = 0,
  // If no row is chosen, none of this many rays has brought the lone light here.
  searched: Int = 0,
}

pub fn Reading.selection(self) -> Selection {
  Selection { weather: @weather, spot: @spot, is_read: true, strands: @strands, rays: @rays }
}

pub fn Selection.is_at(self, weather: Weather, spot: Spot) -> Bool {
  @weather == weather and @spot == spot
}

// It's settled once it has been read, and no row is waiting for its verdict.
pub fn Selection.is_settled(self) -> Bool {
  @is_read and not @strands.any(strand => strand.verdict() == :waiting)
}

// Each row stays in its place, even if the later reading ranks them differently.
pub fn Selection.reconsidered(self, later: Reading) -> Selection {
  Selection { ..self, strands: @strands.map(strand => strand.reconsidered(later.strands)) }
}

// The last four arise only while a light is alone. The full sky has the rows, but keeps just one
// ray for each, which may be of another route.
pub type State =
  | unread
  | empty  // No light had come here when it was read.
  | chosen
  | unchosen     // It's for the viewer to choose a row.
  | lacks_row    // No row has any of the lone light yet.
  | catching_up  // A row may have it, and the search for a ray is behind that row's numbers.
  | lacks_ray    // That search has caught up, and has found none yet.
  | absent       // No ray of the finished sky brings the lone light here.

pub fn Selection.state(self, lone_light: Filter?) -> State {
  if not @is_read { return :unread }
  if @strands.is_empty() { return :empty }
  if @chosen is not none { return :chosen }
  filter = lone_light else return :unchosen
  if @searched >= full_exposure { return :absent }
  if not @strands.any(strand => filter.is_part_of(strand)) { return :lacks_row }
  if @searched < @rays { :catching_up } else { :lacks_ray }
}
