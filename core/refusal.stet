import ./rules { SurfaceId }
import ./values { Cause }
import ./zooms { ZoomId }

// Why a call was refused. The lens is then as it was before the call.
pub type Refusal =
  | unknown_surface(SurfaceId)
  | unknown_zoom(ZoomId)
  | last_zoom
  // The call can't be applied to the object or to the image plane.
  | end_of_table
  | backward_range
  | blank_name
  | name_taken(Text)
  | bad_number
  // An infinite gap that isn't the object's, a copy from the image plane, a length that doesn't
  // include its gap, or a target that isn't behind its gap.
  | misplaced_rule
  // The names of the surfaces that rely on what was to be deleted.
  | in_use(List<Text>)
  // The names of the surfaces whose solved gaps a flip would move out of a length, or behind a
  // focus.
  | breaks_solves(List<Text>)
  // All 2^63 ids for surfaces, or for zoom settings, have been used.
  | out_of_ids
  // The least of a slide's travel exceeds the most.
  | backward_travel
  // The cell that was to be frozen has a fault in this zoom setting.
  | no_number(ZoomId, Cause)
  // The freeze would move a slide, or lose its focus, in this zoom setting. The cell may be one of
  // its followers, or a copy or a held length in front of it.
  | moves_slide(ZoomId)

pub Refusal is Shown {
  fn text(self) -> Text { @message() }
}

// A sentence to show to the designer.
export fn Refusal.message(self) -> Text {
  match self {
    :unknown_surface(id) => "there's no surface with id {id.number}"
    :unknown_zoom(id) => "there's no zoom setting with id {id.number}"
    :last_zoom => "a lens needs at least one zoom setting"
    :end_of_table => "that can't be done to the object or the image plane"
    :backward_range => "the first surface comes after the last"
    :blank_name => "a surface needs a name"
    :name_taken(name) => "there's already a surface named {name}"
    :bad_number => "numbers must be finite, and a refractive index must be positive"
    :misplaced_rule => "that rule makes no sense in that row"
    :in_use(names) => "can't delete what these surfaces rely on: {names.join(", ")}"
    :breaks_solves(names) => "the flip would break the solves of: {names.join(", ")}"
    :out_of_ids => "the lens has no ids left"
    :backward_travel => "the least of a slide's travel exceeds the most"
    :no_number(zoom, cause) =>
      "there's no number to freeze in the zoom setting with id {zoom.number}: {cause.message()}"
    :moves_slide(zoom) =>
      "the freeze would move a slide, or lose its focus, in the zoom setting with id {zoom.number}"
  }
}
