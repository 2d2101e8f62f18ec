// What every step of a drive has in common: the screen, the zooms, the places and their groups.
import ./atlas { Atlas, Views, is_atlas_of, is_ever_shown }
import ./declutter { Grouping }
import ./indexes
import ./places { Place }
import ./screens { Icon, Marker, Screen, Zoom }

// One step's markers. The search looks around them, so there's at least the car.
pub type Required = List<Marker> where it.size > 0

// All that stays the same during a drive.
pub type Scene {
  pub screen: Screen,
  pub zooms: List<Zoom>,
  pub readonly places: List<Place>,
  pub groupings: Map<Zoom, Grouping>,  // It's empty unless the request has `declutter`.
  atlas: Atlas,
}
  claim is_atlas_of(@atlas, @places)

pub fn Scene.new(take screen: Screen, zooms: [Zoom], take places: List<Place>) -> Scene {
  atlas = Atlas(places)
  Scene { screen, zooms, places, groupings: Map(), atlas }
}

// The icons that the steps need: their own, and those of the places that are near any of them.
pub fn Scene.icons_for(self, steps: [Required]) -> List<Icon> {
  all_views = @zooms.flat_map(zoom => steps.map(required => Views {
    zoom,
    centers: @screen.reach(required[0], zoom, 0),
  }))

  var icons = @atlas.icons_near(@places, @screen, all_views)
  for required in steps {
    for marker in required { icons.add(marker.icon) }
  }

  icons.keys()
}

// The place with this index has a marker at this zoom.
pub spec fn leads(scene: Scene, at: Int, zoom: Zoom) -> Bool {
  0 <= at < scene.places.size
    and (scene.groupings.get(zoom) is not some(grouping) or grouping.leaders.get(at) == at)
}

// The indexes of the leaders that any of the views shows, and of some others, rising.
pub fn Scene.leaders_near(self, views: Views) -> List<Size> {
  claim indexes.are_rising_indexes(result, @places.size)
  claim every at in result { leads(self, at, views.zoom) }
  claim every at, place in @places {
    if leads(self, at, views.zoom) and is_ever_shown(@screen, place.marker, views) {
      result.has(at)
    }
  }

  var near = @atlas.near(@places, @screen, views)
  if @groupings.get(views.zoom) is some(grouping) { near.retain(at => grouping.leaders[at] == at) }
  near
}
