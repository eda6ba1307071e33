// Why a step that leaves a cell always crosses one of its faces, even with rounding or NaNs.

part of shape

pub proof fn Shape.faces_enclose(self, local: Point) {
  claim if self is not :quad and every face in @faces() { face.has_behind(local) } {
    @contains(local)
  }

  if self is :wedge { wedge_faces_enclose(local) }
  if self is :brick { brick_faces_enclose(local) }
}

proof fn wedge_faces_enclose(local: Point) {
  claim if every face in wedge_faces { face.has_behind(local) } { Shape.wedge.contains(local) }

  if not every face in wedge_faces { face.has_behind(local) } { return }

  // Each face bounds the coordinate that its outward direction picks.
  prove local.dot(-r_axis) < 0.0 by { prove wedge_faces[0].has_behind(local) }
  prove local.dot(-s_axis) < 0.0 by { prove wedge_faces[1].has_behind(local) }
  prove local.dot(r_axis + s_axis) < 1.0 by { prove wedge_faces[2].has_behind(local) }
  prove local.dot(-t_axis) < 0.0 by { prove wedge_faces[3].has_behind(local) }
  prove local.dot(t_axis) < 1.0 by { prove wedge_faces[4].has_behind(local) }
  axes_pick_coordinates(local)
  is_under_slope(local.x, local.y, local.z)
}

proof fn brick_faces_enclose(local: Point) {
  claim if every face in brick_faces { face.has_behind(local) } { Shape.brick.contains(local) }

  if not every face in brick_faces { face.has_behind(local) } { return }

  // Each face bounds the coordinate that its outward direction picks.
  prove local.dot(-r_axis) < 0.0 by { prove brick_faces[0].has_behind(local) }
  prove local.dot(r_axis) < 1.0 by { prove brick_faces[1].has_behind(local) }
  prove local.dot(-s_axis) < 0.0 by { prove brick_faces[2].has_behind(local) }
  prove local.dot(s_axis) < 1.0 by { prove brick_faces[3].has_behind(local) }
  prove local.dot(-t_axis) < 0.0 by { prove brick_faces[4].has_behind(local) }
  prove local.dot(t_axis) < 1.0 by { prove brick_faces[5].has_behind(local) }
  axes_pick_coordinates(local)
}

proof fn axes_pick_coordinates(local: Point) {
  claim if local.dot(-r_axis) < 0.0 { local.x >= 0.0 }
  claim if local.dot(-s_axis) < 0.0 { local.y >= 0.0 }
  claim if local.dot(-t_axis) < 0.0 { local.z >= 0.0 }
  claim if local.dot(r_axis) < 1.0 { local.x <= 1.0 }
  claim if local.dot(s_axis) < 1.0 { local.y <= 1.0 }
  claim if local.dot(t_axis) < 1.0 { local.z <= 1.0 }
}

proof fn is_under_slope(r: F64, s: F64, t: F64) {
  require r >= 0.0, s >= 0.0, 0.0 <= t <= 1.0, r * 1.0 + s * 1.0 + t * 0.0 < 1.0

  claim r <= 1.0 and s <= 1.0 - r

  prove t * 0.0 == 0.0
  prove r + s < 1.0
  prove r <= 1.0 and s <= 1.0
  prove s == s + 0.0 and s == s - 0.0
}
