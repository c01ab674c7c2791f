// A coarse side view of the ground on a path, which shows that most of it can't be too steep.
// This is stage 4 of the search that banks.stet lays out, and it's only for speed.

import ./heights { HeightRange, no_heights }
import ./plane { Along, Distance, Extent }
import ./steepness { Footing, Tolerance }

// Two footings may be anywhere in their sections, so a section's length comes off the run that
// they're sure to have, which is the path's width. With this many to a width, that loses only 6%.
const sections_per_width = 16

// A long, narrow path gets longer sections, so that its relief stays small and quick to draw.
const max_sections = 1024

// A box around some footings, as seen from the side.
pub data Outline { near: Along, far: Along, heights: HeightRange }

pub spec fn Outline.holds(self, footing: Footing) -> Bool {
  @near <= footing.along <= @far and @heights.holds(footing.height)
}

pub fn Outline.around(footing: Footing) -> Outline {
  Outline { near: footing.along, far: footing.along, heights: HeightRange.at(footing.height) }
}

// A path in sections of one length, with the heights that each has to be compared with.
pub type Relief {
  section_length: Extent,
  // Each has the heights in it, and those in every other, less what the slope limit allows between.
  sections: List<HeightRange>,
  // A footing that's within this of all its section's heights isn't too steep with any other.
  room: Int,
} where sections.size > 0

// The outlines have to hold every footing on the path.
pub fn Relief.new(outlines: [Outline], length: Distance, tolerance: Tolerance) -> Relief {
  claim every outline in outlines {
    every drawn: Footing, other: Footing {
      if outline.holds(drawn) and result.clears(other) { not tolerance.is_too_steep(drawn, other) }
    }
  }

  section_length: Extent = 1 + max(tolerance.width / sections_per_width, length / max_sections)
  var sections = List.filled(length / section_length + 1, no_heights)
  for outline in outlines { draw(outline, section_length, edit sections) }

  spec before = sections
  spread(tolerance.rise_over(section_length), edit sections)
  side = Relief {
    section_length,
    sections,
    room: tolerance.rise_over(tolerance.width - section_length),
  }

  prove every drawn: Footing, other: Footing {
    if before[section_of(drawn.along, section_length, before.size)].holds(drawn.height)
        and side.clears(other) {
      not tolerance.is_too_steep(drawn, other)
    }
  } by {
    room_is_safe(drawn, other, section_length, before.size, tolerance)
  }

  side
}

// This is true only if the footing isn't too steep with any in the outlines.
pub fn Relief.clears(self, footing: Footing) -> Bool {
  @has_room(
    section_of(footing.along, @section_length, @sections.size),
    HeightRange.at(footing.height),
  )
}

pub fn Relief.clears_all(self, outline: Outline) -> Bool {
  claim every footing: Footing {
    if result and outline.holds(footing) { @clears(footing) }
  }

  first = section_of(outline.near, @section_length, @sections.size)
  last = section_of(outline.far, @section_length, @sections.size)
  for at in first..last + 1 {
    if not @has_room(at, outline.heights) { return false }
  }

  true
}

fn Relief.has_room(self, at: Size, heights: HeightRange) -> Bool {
  require at < @sections.size

  heights.highest - @sections[at].lowest <= @room
    and @sections[at].highest - heights.lowest <= @room
}

// The last section also has whatever is beyond it.
fn section_of(along: Along, section_length: Extent, count: Size) -> Size {
  require count > 0

  min(along / section_length, count - 1)
}

fn draw(outline: Outline, section_length: Extent, edit sections: [HeightRange]) {
  require sections.size > 0
  claim is_drawn(outline, section_length, sections)
  claim every at, section in sections { reaches(section, (old sections)[at], 0) }

  first = section_of(outline.near, section_length, sections.size)
  last = section_of(outline.far, section_length, sections.size)
  for at in first..last + 1 { sections[at] = sections[at].join(outline.heights) }
}

spec fn is_drawn(outline: Outline, section_length: Extent, sections: [HeightRange]) -> Bool {
  every footing: Footing {
    if outline.holds(footing) {
      sections.get(min(footing.along / section_length, sections.size - 1)) is some(section)
        and section.holds(footing.height)
    }
  }
}

// Widens each section until it's within `climb` of both its neighbors.
fn spread(climb: Size, edit sections: [HeightRange]) {
  claim every here, section in sections {
    every there, other in old sections { reaches(section, other, climb * (here - there).abs()) }
  }

  for at in 1..sections.size {
    sections[at] = widened(sections[at], sections[at - 1], climb)
  }

  for at in reverse 1..sections.size {
    invariant every here, section in sections {
      every there, other in old sections {
        if there <= here or here >= at - 1 { reaches(section, other, climb * (here - there).abs()) }
      }
    }

    sections[at - 1] = widened(sections[at - 1], sections[at], climb)
  }
}

fn widened(section: HeightRange, neighbor: HeightRange, climb: Size) -> HeightRange {
  HeightRange {
    lowest: min(section.lowest, neighbor.lowest + climb),
    highest: max(section.highest, neighbor.highest - climb),
  }
}

// Whether a section comes within `room` of both ends of another.
spec fn reaches(section: HeightRange, other: HeightRange, room: Int) -> Bool {
  section.lowest <= other.lowest + room and section.highest >= other.highest - room
}

// Two footings can be a section closer than their sections are, which the room allows for.
proof fn room_is_safe(a: Footing, b: Footing, length: Extent, count: Size, tolerance: Tolerance) {
  require count > 0

  spec apart = (section_of(a.along, length, count) - section_of(b.along, length, count)).abs()
  spec most = tolerance.rise_over(tolerance.width - length) + tolerance.rise_over(length) * apart

  claim if (a.height - b.height).abs() <= most { not tolerance.is_too_steep(a, b) }

  prove tolerance.rise_over(length) * apart * 10_000_000 <= tolerance.limits.slope * length * apart
}
