// Times an actor through a scene, for the checkers. It shares no logic with the planner.
import ./show { Appearance, Show }

// The actor is at the scene's entrance door at `arrival`. They walk straight for the exit door, a
// second at a time, until they get there or have been on for as long as the script gives the scene.
pub fn exit_time(show: Show, scene: Appearance, arrival: Int) -> Int {
  (a, b) = (show.floor.places[scene.entrance.door].point, show.floor.places[scene.exit.door].point)
  var seconds = 0
  while (seconds * show.floor.pace).pow(2) < (a.x - b.x).pow(2) + (a.y - b.y).pow(2)
      and scene.entrance.time + seconds < scene.exit.time {
    seconds += 1
  }

  max(scene.exit.time, max(scene.entrance.time, arrival) + seconds)
}
