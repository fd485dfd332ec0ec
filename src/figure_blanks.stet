// Finds the blanks that are marked for a figure.
import ./glyphs
import ./pair { Span }

// It goes by the bytes, so that no tag or other markup can hide a marker.
pub fn markers(wording: Str) -> List<Span> {
  var found = List<Span>()
  for at, byte in wording.bytes {
    if byte is not '[' | '\\' { continue }

    size = glyphs.figure_marker_size(wording.bytes[at..]) else continue
    is_within_last = found.last() is some(last) and at < last.end
    if not is_within_last { found.push(Span { start: at, end: at + size }) }
  }

  found
}
