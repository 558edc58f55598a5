// Draws a scene and its handles as SVG. Each object is a wireframe cube.

import handles { Camera, Scene, Shape, Vec2, Vec3 }
import markup
import vectors { vec3 }

const columns = 3

pub fn sheet(panels: [Html], size: Vec2) -> Html {
  var cells = List<Html>()
  for at, panel in panels {
    (x, y) = (F64(at % columns) * size.x, F64(at / columns) * size.y)
    cells.push("<svg x='{x}' y='{y}' width='{size.x}' height='{size.y}'>{panel}</svg>")
  }

  (width, height) = (F64(columns) * size.x, F64(panels.size.ceil_div(columns)) * size.y)
  "<svg xmlns='http://www.w3.org/2000/svg' width='{width}' height='{height}'>{cells}</svg>"
}

pub fn panel(title: Str, caption: Str, scene: Scene, shapes: [Shape]) -> Html {
  var parts = floor(scene.camera)
  for id, _ in scene.objects { parts.append(cube(scene, id)) }
  parts.append(shapes.map(shape => handle_shape(shape)))
  """
    <rect width="100%" height="100%" fill="#1d2026" stroke="#000000"/>
    {parts}
    <g fill="#ffffff" font-family="sans-serif" font-size="15">
      <text x="12" y="24">{title}</text><text x="12" y="46">{caption}</text>
    </g>
    """
}

// This is all that it takes to draw a handle.
fn handle_shape(shape: Shape) -> Html {
  (points, color, opacity) = (point_list(shape.points), "#{shape.color.hex(6)}", shape.opacity)
  match shape.paint {
    :fill => "<polygon points='{points}' fill='{color}' opacity='{opacity}'/>"
    :stroke(width) => """
      <polyline points="{points}" fill="none" stroke="{color}" stroke-width="{width}" opacity="{opacity}"/>
      """
  }
}

fn floor(camera: Camera) -> List<Html> {
  var lines = List<Html>()
  for step in -3..=3 {
    at = F64(step)
    lines.push(line(camera, [vec3(at, -0.5, -3.0), vec3(at, -0.5, 3.0)], "#30343d"))
    lines.push(line(camera, [vec3(-3.0, -0.5, at), vec3(3.0, -0.5, at)], "#30343d"))
  }

  lines
}

// Four faces of a cube have all of its edges.
fn cube(scene: Scene, id: Int) -> List<Html> {
  world = scene.world(id)
  square = [(-0.5, -0.5), (0.5, -0.5), (0.5, 0.5), (-0.5, 0.5), (-0.5, -0.5)]
  faces = [-0.5, 0.5].flat_map(side => {
    [square.map(((a, b)) => vec3(side, a, b)), square.map(((a, b)) => vec3(a, side, b))]
  })

  faces.map(
    face => line(scene.camera, face.map(corner => world.transform_point(corner)), "#7d8594")
  )
}

// A corner that's behind the camera is left out, where a real renderer would clip the line.
fn line(camera: Camera, corners: [Vec3], color: Str) -> Html {
  points = point_list(corners.filter_map(corner => camera.project(corner)))
  "<polyline points='{points}' fill='none' stroke='{color}'/>"
}

fn point_list(points: [Vec2]) -> Text {
  points.map(point => "{point.x.to_fixed(1)},{point.y.to_fixed(1)}").join(" ")
}
