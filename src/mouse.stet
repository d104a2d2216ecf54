// Dragging stops and the view with the mouse.
import extra/tui { MouseEvent }
import ./app { App }
import ./camera { Window }
import ./map_view { Scene }
import ./shapes

pub fn handle(edit app: App, event: MouseEvent, window: Window) {
  // The view is fixed first, or it would be fitted again around the stop that moves.
  var camera = app.camera_for(window)
  pointer = camera.spot_at(event.column, event.row, window)
  match event.act {
    :press(:left) => {
      app.notice.clear()
      scene = Scene.new(app.editor, camera, app.featured, window)
      if scene.stop_at(event.column, event.row) is some(stop) {
        app.editor.select(stop)
        app.editor.pick_up()
        app.grip = :stop(shapes.spot_of(app.editor.point_of(stop)) - pointer)
      } else {
        app.grip = :grid(pointer)
      }
    }
    :drag(:left) => match app.grip {
      // Over another pin, the stop waits where it was.
      some(:stop(offset)) => if app.editor.is_dragging() {
        app.editor.move_to(shapes.nearest_point(pointer + offset)) catch _ {}
      }
      some(:grid(held)) => camera.pan((held - pointer) * camera.zoom())
      none => {}
    }
    :release(_) => if app.grip.take() is some(:stop(_)) { app.editor.drop() }
    :scroll_up => camera.zoom_by(1, pointer)
    :scroll_down => camera.zoom_by(-1, pointer)
    else => {}
  }

  app.camera = camera
}
