// Says where the handles belong and what a drag does, from README.md and NOTES.md alone. It uses
// just what a caller can, so that a slip in the package's geometry isn't repeated here.

import handles { Camera, Handle, Options, Pivot, Readout, Response, Scene, Vec2, Vec3 }
import vectors { vec3 }
import extra/space

import ../src/helpers { pixel_of }

pub type Mat3 = space.Mat3<F64>

// Lists the object and its ancestors.
pub fn line_of(scene: Scene, id: Int) -> List<Int> {
  var line: List<Int> = [id]
  while scene.objects[line[line.size - 1]].parent is some(parent) { line.push(parent) }
  line
}

fn selected_in_line(scene: Scene, id: Int) -> Int {
  line_of(scene, id).count(other => scene.selected.has(other))
}

// Lists the selected objects that have no selected ancestor.
pub fn tops_of(scene: Scene) -> List<Int> {
  Set.of(scene.selected.filter(id => selected_in_line(scene, id) == 1)).keys()
}

pub fn last_of(scene: Scene) -> Int { tops_of(scene).last() else panic("something is selected") }

// Returns the held object that this one is, or is under.
pub fn top_over(scene: Scene, id: Int) -> Int? {
  tops_of(scene).first_where(top => line_of(scene, id).has(top))
}

// Returns the held object that a point is attached to.
pub fn carrier_of(scene: Scene, pivot: Pivot) -> Int? {
  :point(_, some(id)) = pivot else return none
  top_over(scene, id)
}

fn is_loose(scene: Scene, pivot: Pivot) -> Bool {
  pivot is :point(_, _) and carrier_of(scene, pivot) is none
}

fn pivot_in_use(scene: Scene, options: Options) -> Pivot {
  if options.pivot is :point(_, some(id)) and not scene.objects.has(id) { return :mean }
  if options.tool == :move and is_loose(scene, options.pivot) { :mean } else { options.pivot }
}

pub fn pivot_of(scene: Scene, options: Options = Options {}) -> Vec3 {
  match pivot_in_use(scene, options) {
    :mean => mean_of(scene)
    :last | :each => scene.world(last_of(scene)).at
    :point(point, some(id)) => scene.world(id).transform_point(point)
    :point(point, none) => point
  }
}

fn mean_of(scene: Scene) -> Vec3 {
  tops = tops_of(scene)
  var pivot = Vec3.zero()
  for id in tops { pivot += scene.world(id).at / F64(tops.size) }
  pivot
}

// Returns a unit vector along each of the object's edges, ignoring its own scale.
fn own_axes(scene: Scene, id: Int) -> Mat3 {
  (edges, scale) = (scene.world(id).linear, scene.objects[id].transform.scale)
  x = (edges.x / scale.x).normalize_or_zero()
  y = (edges.y / scale.y).normalize_or_zero()
  z = (edges.z / scale.z).normalize_or_zero()
  Mat3 { x, y, z }
}

// Returns a unit vector along each of the handles' axes.
pub fn handle_axes(scene: Scene, options: Options) -> Mat3 {
  if options.axes == :world { return Mat3.identity() }
  own = own_axes(scene, last_of(scene))
  if tops_of(scene).size == 1 and not is_loose(scene, pivot_in_use(scene, options)) { return own }

  square_y = across(own.y, own.x)
  Mat3 { x: own.x, y: square_y, z: across(across(own.z, own.x), square_y) }
}

// Returns the direction of the part of a vector that's at right angles to a unit vector.
fn across(vector: Vec3, unit: Vec3) -> Vec3 {
  (vector - unit * unit.dot(vector)).normalize_or_zero()
}

// Returns the vector that the matrix would take to this one.
fn undo(matrix: Mat3, vector: Vec3) -> Vec3 {
  (matrix.inverse() else panic("the matrix isn't flat")).apply(vector)
}

// Turns a vector counterclockwise about a unit vector.
pub fn turned(vector: Vec3, axis: Vec3, degrees: F64) -> Vec3 {
  (cos, sin) = (degrees.to_radians().cos(), degrees.to_radians().sin())
  vector * cos + axis.cross(vector) * sin + axis * (axis.dot(vector) * (1.0 - cos))
}

// What a response says has become of one held object and all that's under it. `axes` and `center`
// are what that object goes by.
pub data Expected { readout: Readout, axes: Mat3, center: Vec3 }

pub fn Expected.of(start: Scene, options: Options, response: Response, held: Int) -> Expected {
  (some(handle), some(readout)) = (response.handle, response.readout) else panic("it's a drag")
  center = if options.pivot == :each { start.world(held).at } else { pivot_of(start, options) }
  if options.pivot != :each or options.axes == :world or readout is :moved(_) {
    return Expected { readout, axes: handle_axes(start, options), center }
  }

  axes = own_axes(start, held)
  if readout is :rotated(degrees, _) and handle.grip is :ring(axis) {
    return Expected { readout: :rotated(degrees, edges_of(axes)[axis]), axes, center }
  }

  Expected { readout, axes, center }
}

// Returns the exact result for a vector in the world.
fn Expected.vector(self, vector: Vec3) -> Vec3 {
  match @readout {
    :moved(_) => vector
    :rotated(degrees, axis) => turned(vector, axis, degrees)
    :scaled(by) => @axes.apply(undo(@axes, vector) * by)
  }
}

pub fn Expected.point(self, point: Vec3) -> Vec3 {
  if @readout is :moved(by) { return point + @axes.apply(by) }
  @center + @vector(point - @center)
}

// Returns what rule 6 makes of an edge, where the exact result may be skewed.
pub fn Expected.unskewed(self, parent: Mat3, edge: Vec3) -> Vec3 {
  if @readout is :rotated(degrees, axis) {
    // The axis still points along the ring's in the world, and the turn still goes the same way.
    own_axis = undo(parent, axis).normalize_or_zero() * parent.determinant().sign()
    return parent.apply(turned(undo(parent, edge), own_axis, degrees))
  }

  edge.normalize_or_zero() * @vector(edge).length()
}

pub fn edges_of(matrix: Mat3) -> [Vec3; 3] { [matrix.x, matrix.y, matrix.z] }

// Whether the response is approximate just if some held object's edge is over a thousandth from the
// exact one. Right at that limit, either answer will do.
pub fn warns_rightly(start: Scene, now: Scene, options: Options, response: Response) -> Bool {
  var worst = 0.0
  for id in tops_of(start) {
    expected = Expected.of(start, options, response, id)
    (from, to) = (edges_of(start.world(id).linear), edges_of(now.world(id).linear))
    for axis in 0..3 {
      exact = expected.vector(from[axis])
      worst = max(worst, (to[axis] - exact).length() / exact.length())
    }
  }

  response.is_approximate == (worst > 1e-3) or worst.is_near(1e-3, 1e-9)
}

// Returns 1 for each axis that a handle moves, and 0 for the others.
pub fn axes_moved_by(handle: Handle) -> Vec3 {
  named = handle.name.cut('_').1 else panic("a handle's name has two words")
  moves =
    ["x", "y", "z"].map(letter => if named == "view" or named.contains(letter) { 1.0 } else { 0.0 })
  vec3(moves[0], moves[1], moves[2])
}

// Returns the whole number of steps that this many snaps to, where nothing is in the way.
pub fn whole_steps(steps: F64) -> F64 { steps.sign() * (steps.abs() + 0.5 + 1e-9).floor() }

// Returns what a smooth move's distances snap to, by trying every place that's within a step of
// them along each axis.
pub fn snapped_move(scene: Scene, options: Options, handle: Handle, smooth: Vec3) -> Vec3 {
  step = options.snap.move else return smooth
  (pivot, directions) = (pivot_of(scene, options), handle_axes(scene, options))

  // These distances would take the pivot to where the steps count from.
  has_grid = options.snap.grid and options.axes == :world
  zero = if has_grid { -pivot * axes_moved_by(handle) } else { Vec3.zero() }
  goal = (smooth - zero) / step
  middle = goal.map(whole_steps)
  around = List.filled_by(27, at => middle + vec3(F64(at % 3), F64(at / 3 % 3), F64(at / 9)) - 1.0)
  allowed = around.filter(steps => {
    (steps - goal).max_abs_component() < 1.0
      and scene.camera.project(pivot + directions.apply(zero + steps * step)) is not none
  })

  nearest = allowed.filter(steps => {
    allowed.all(other => miss(steps, goal) <= miss(other, goal) + 2e-9)
  })

  farthest = nearest.max_by(steps => steps.length()) else panic("one is farther from the camera")
  zero + farthest * step
}

// Returns the square of the distance in steps, where a tie is half a step from either side.
fn miss(steps: Vec3, goal: Vec3) -> F64 {
  (steps - goal).map(gap => if gap.abs().is_near(0.5, 1e-9) { 0.5 } else { gap }).length_squared()
}

fn has_perspective(camera: Camera) -> Bool { camera.project(camera.eye - camera.forward) is none }

// Without perspective, every point counts as being at the same depth.
pub fn depth_of(camera: Camera, point: Vec3) -> F64 {
  if has_perspective(camera) { (point - camera.eye).dot(camera.forward) } else { 1.0 }
}

// Returns the unit vector along which the camera sees a point.
pub fn sight_of(camera: Camera, point: Vec3) -> Vec3 {
  if has_perspective(camera) { (point - camera.eye).normalize_or_zero() } else { camera.forward }
}

// Returns the way that a line from the point runs on the screen, as a unit vector.
pub fn heading_of(camera: Camera, point: Vec3, direction: Vec3) -> Vec2 {
  nearby = point + direction * (depth_of(camera, point) / 2.0)
  (pixel_of(camera, nearby) - pixel_of(camera, point)).normalize_or_zero()
}

// Returns the unit vector at right angles to `axis` that appears to lead from the point to a pixel.
pub fn spoke_to(camera: Camera, point: Vec3, axis: Vec3, pixel: Vec2) -> Vec3 {
  (offset, sight) = (pixel - pixel_of(camera, point), sight_of(camera, point))
  across_view = camera.right * offset.x - camera.up * offset.y
  (across_view - sight * (axis.dot(across_view) / axis.dot(sight))).normalize_or_zero()
}
