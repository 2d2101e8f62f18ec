// What every step of a drive has in common: the screen, the zooms, the places and their groups.
import ./atlas { Atlas, Views, is_atlas_of, is_ever_shown }
import ./crowding { Gap }
import ./declutter { Grouping }
import ./indexes
import ./places { Place }
import ./screens { Icon, Marker, Screen, Zoom }
import ./spots { ClearSpots }

// One step's markers. The search looks around them, so there's at least the car.
pub type Required = List<Marker> where it.size > 0

// All that stays the same during a drive.
pub type Scene {
  pub readonly screen: Screen,
  pub readonly zooms: List<Zoom>,
  pub readonly places: List<Place>,
  pub readonly groupings: Map<Zoom, Grouping>,  // It's empty unless the request has `declutter`.
  pub readonly spots: ClearSpots,
  atlas: Atlas,
}
  claim @spots.screen == @screen
  claim is_atlas_of(@atlas, @places)

// `gap` is that of `declutter`. `steps` only makes their searches quicker, and any other step may
// be searched too.
pub fn Scene.new(
  take screen: Screen,
  zooms: [Zoom],
  take places: List<Place>,
  gap: Gap? = none,
  steps: [Required] = [],
) -> Scene {
  atlas = Atlas(places)

  // An icon's clear spots can take long to find, so it's done just for those that may be drawn.
  spots = ClearSpots(screen, icons_for(steps, screen, zooms, places, atlas))
  groupings = if gap is some(given) {
    declutter.group(screen, zooms, places, given)
  } else {
    Map<Zoom, Grouping>()
  }

  Scene { screen, zooms, places, groupings, spots, atlas }
}

// The icons that the steps need: their own, and those of the places that are near any of them.
fn icons_for(
  steps: [Required],
  screen: Screen,
  zooms: [Zoom],
  places: [Place],
  atlas: Atlas,
) -> List<Icon> {
  all_views = zooms.flat_map(zoom => steps.map(required => Views {
    zoom,
    centers: screen.reach(required[0], zoom, 0),
  }))

  var icons = atlas.icons_near(places, screen, all_views)
  for required in steps {
    for marker in required { icons.add(marker.icon) }
  }

  icons.keys()
}

// The place with this index has a marker at this zoom.
pub spec fn leads(scene: Scene, at: Int, zoom: Zoom) -> Bool {
  0 <= at < scene.places.size
    and (scene.groupings.get(zoom) is not some(grouping) or grouping.leaders.get(at) == at)
}

// The indexes of the leaders that any of the views shows, and of some others, rising.
pub fn Scene.leaders_near(self, views: Views) -> List<Size> {
  claim indexes.are_rising_indexes(result, @places.size)
  claim every at in result { leads(self, at, views.zoom) }
  claim every at, place in @places {
    if leads(self, at, views.zoom) and is_ever_shown(@screen, place.marker, views) {
      result.has(at)
    }
  }

  var near = @atlas.near(@places, @screen, views)
  if @groupings.get(views.zoom) is some(grouping) { near.retain(at => grouping.leaders[at] == at) }
  near
}
