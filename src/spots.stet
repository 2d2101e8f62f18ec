// An icon's clear spots are the screen's pixels where its anchor can be, with no part of it cut off
// or covered. Many markers share an icon, so those are worked out just once.
import ./rects { AnyPoint, Rect, depth, holds }
import ./screens { Icon, Marker, Screen, View, Zoom, is_clear, is_copy_shown, is_shown, pixel }
import ./stencils { Stencil, depth_at }

pub type ClearSpots { pub readonly screen: Screen, pub readonly known: Known }
  claim match @known {
    :simple(pieces) => every icon, spots in pieces { are_clear_spots(spots, @screen, icon) }
    :ragged(stencils) => are_stencils_of(stencils, @screen)
  }

// Each icon's spots, in the form that's quicker to search. Round or slanted panels make them
// ragged: they would take a thousand rectangles or more, so they're kept row by row.
pub type Known = simple(Map<Icon, List<Rect>>) | ragged(Map<Icon, Stencil>)

spec fn are_clear_spots(spots: [Rect], screen: Screen, icon: Icon) -> Bool {
  every p: AnyPoint {
    depth(spots, p.x, p.y) == Int(is_clear(screen, icon, p.x, p.y))
  }
}

pub spec fn are_stencils_of(stencils: Map<Icon, Stencil>, screen: Screen) -> Bool {
  every icon, stencil in stencils {
    every p: AnyPoint {
      depth_at(stencil, p.x, p.y) == Int(is_clear(screen, icon, p.x, p.y))
    }
  }
}

// `icons` only makes later calls quicker. A marker may have any other icon too.
pub fn ClearSpots.new(screen: Screen, icons: [Icon] = []) -> ClearSpots {
  claim result.screen == screen

  var pieces = Map<Icon, List<Rect>>()
  for icon in icons {
    if not pieces.has(icon) { pieces[icon] = clear_spots(screen, icon) }
  }

  if not are_ragged(pieces) { return ClearSpots { screen, known: :simple(pieces) } }

  var stencils = Map<Icon, Stencil>()
  for icon, spots in pieces {
    stencils[icon] = Stencil(icon.anchor_y, screen.height, spots)
  }

  ClearSpots { screen, known: :ragged(stencils) }
}

// Piling up one rectangle takes about as long as going through this many of its rows.
const rows_per_rect = 24

fn are_ragged(pieces: Map<Icon, List<Rect>>) -> Bool {
  var count = 0, rows = 0
  for _, spots in pieces {
    count += spots.size
    rows += spots.sum(piece => piece.bottom - piece.top)
  }

  rows < count * rows_per_rect
}

fn clear_spots(screen: Screen, icon: Icon) -> List<Rect> {
  claim are_clear_spots(result, screen, icon)

  rects.subtract(screen.spots_inside(icon), screen.panels.map(panel => spots_under(panel, icon)))
}

// Where the anchor puts some of the icon under the panel.
fn spots_under(panel: Rect, icon: Icon) -> Rect {
  Rect {
    left: panel.left - icon.width + icon.anchor_x + 1,
    top: panel.top - icon.height + icon.anchor_y + 1,
    right: panel.right + icon.anchor_x,
    bottom: panel.bottom + icon.anchor_y,
  }
}

pub fn ClearSpots.shows(self, marker: Marker, view: View) -> Bool {
  claim result == is_shown(@screen, marker, view.zoom, view.x, view.y)

  shift = @screen.shift(marker, view.zoom, view.x)
  x = pixel(marker.x, view.zoom) + shift - view.x + @screen.width / 2
  y = pixel(marker.y, view.zoom) - view.y + @screen.height / 2
  if not @screen.spots_inside(marker.icon).has(x, y) { return false }
  if @known is :ragged(stencils) and stencils.get(marker.icon) is some(stencil) {
    return stencil.has(x, y)
  }

  @screen.panels.all(panel => not spots_under(panel, marker.icon).has(x, y))
}

// Within the window, these are the centers that show all of the marker, as rectangles that don't
// overlap.
pub fn ClearSpots.centers_showing(self, marker: Marker, zoom: Zoom, window: Rect) -> List<Rect> {
  proved require window.right - window.left <= @screen.width
  claim every p: AnyPoint {
    if holds(window, p.x, p.y) {
      depth(result, p.x, p.y) == Int(is_shown(@screen, marker, zoom, p.x, p.y))
    }
  }

  var centers = List<Rect>()
  for shift in @screen.copies(marker, zoom, window) {
    if @known is :simple(pieces) and pieces.get(marker.icon) is some(spots) {
      push_centers(edit centers, @screen, spots, marker, zoom, shift)
    } else {
      push_centers(edit centers, @screen, clear_spots(@screen, marker.icon), marker, zoom, shift)
    }
  }

  centers
}

fn push_centers(
  edit centers: List<Rect>,
  screen: Screen,
  spots: [Rect],
  marker: Marker,
  zoom: Zoom,
  shift: Int,
) {
  proved require are_clear_spots(spots, screen, marker.icon)
  claim every p: AnyPoint {
    depth(centers, p.x, p.y)
      == depth(old centers, p.x, p.y) + Int(is_copy_shown(screen, marker, zoom, shift, p.x, p.y))
  }

  spec x = pixel(marker.x, zoom) + shift + screen.width / 2
  spec y = pixel(marker.y, zoom) + screen.height / 2
  for at, piece in spots {
    invariant every p: AnyPoint {
      depth(centers, p.x, p.y)
        == depth(old centers, p.x, p.y) + depth(spots[..at], x - p.x, y - p.y)
    }

    centers.push(screen.centers_for(piece, marker, zoom, shift))
  }
}
