// The wide view of the field and the sky above it.
import ../rules/weather { Day }
import ./camera { Camera }
import ./pen { Pen }
import ./schoolyard
import ./sky

// The seconds keep the clouds and the wind moving.
pub data Scene { day: Day, seconds: F64 }

pub fn paint(pen: Pen, scene: Scene) {
  camera = Camera(pen.width, pen.height, scene.day)
  camera.in_meters(pen, () => {
    sky.draw(pen, camera, scene.day, scene.seconds)
    schoolyard.draw(pen, camera, scene.day, scene.seconds)
  })
}
