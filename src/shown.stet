// Lists the places that one view shows.
import ./atlas { Views }
import ./indexes
import ./overlay { Overlay }
import ./rects { Rect }
import ./rules { counted, counts }
import ./scenes { Scene }
import ./screens { View, shows_all }

pub fn shown_in(scene: Scene, overlay: Overlay, view: View) -> List<Size> {
  proved require overlay.zoom == view.zoom
  proved require shows_all(scene.screen, overlay.markers, view.zoom, view.x, view.y)
  claim result == counted(scene, overlay.markers, view)

  center = Rect { left: view.x, top: view.y, right: view.x + 1, bottom: view.y + 1 }
  near = scene.leaders_near(Views { zoom: view.zoom, centers: center })
  proof indexes.filter_is_complete(
    near,
    scene.places.size,
    at => counts(scene, overlay.markers, at, view.zoom, view.x, view.y),
  )
  var shown = List<Size>()
  for nth, at in near {
    invariant shown
      == near[..nth].filter(done => counts(scene, overlay.markers, done, view.zoom, view.x, view.y))

    if overlay.leaves_whole(scene.spots, scene.places[at].marker, view) { shown.push(at) }
  }

  shown
}
